Güller, GÜL yapraklar yol.
Çiçekler kaller yollar!