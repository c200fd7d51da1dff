SLV1EümvíÉ,¦?•KÅÚ¡a(Ì%¯Þ>Ã”¾a!ú?{²µ…‚*\.PáÎlý³URÂñ9õæ‡ümÔU¦•µ¶ï’¼}òÖM%cw5Àà×CRô4è
Â²Ú0Ú³ê¤Ý#ž"Ôth—X$’,9³jæ"Ü±'£²q¤oãnK8E[±iŒ»ý