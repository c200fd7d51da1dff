X €8&î^ù˜Ñ–(Ê`˜ITÔ}D9ãndÝ)ôýî¥1µÊOÙQÒjhO»¡àS{ª-8ÄißÙ“âëäú79I·yG,›0òªúêšQùö?ŽâåæÍ¬ª¬Î^ºrVÈ´=Ø«§‹E(y9®/*šM(ów°ÁnÍ^8¶.¾™‚½;„'ÅX²j¾ë´w¤[1’ìVÙoŠÇüŸŒ±xC ‚ Þ ä\.…ömô×lÃ€™×Ö(Ž”ÓŒÖºÅ®±°2Ž-UC\øZæ??Ý+¤Éï1ôû2xD*/^÷…éö‡¦jr©¢ÔÓ6òÎ˜ÃžçÇkôÉÑhïò°Dé‘¾sýbFxIAæpµ—wr;%zÙg Ë«ªÕ3LsÓ8lÒÖV]ŒÛªNÏLä4MÎ$}¦@yÞ’ÆTÿÅÆÙ˜½-\–ä¬y¸,gÍb¼ÿ¶ «Q¬÷¢§þR|°p¨‹1¡Ói@žØ