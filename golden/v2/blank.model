SLV2EümvíÉ,¦?•KÅÚ¡a(Ì%¯Þ>Ã”¾a!ú?{²µ…‚*\.PáÎlý³URÂñ9õæ‡ümÔU¦•µ¶ï’¼}òÔ[Ø_ŸR(Í¬