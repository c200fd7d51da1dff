SLV1EümvíÉ,¦?•KÅÚ¡a(Ì%¯Þ>Ã”¾a!ú?{²µ…‚*\.PáÎlý³URÂñ9õæ‡ümÔU¦•µ¶ï’¼}òÔ[Ø_ŸÊèo