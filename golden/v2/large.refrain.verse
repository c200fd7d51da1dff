”ƒβϊNΘLaLYΘqέqÒ.]2ΈE§‹όνz§°QΏΌ«ΰ[/©µΘ‡ΝdoπG–(ω°•Ϊϋ•¨X}0ÿ7ΓT1Ϋ‚λS©ξ(\¥Krω\