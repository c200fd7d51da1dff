Işık İnce ILIK İLİK İLIK Ilık ıLIk Iİıi I İ
İSTANBUL'DA BOLU’DAN TRT'de DAĞLAR dağLAR Dağlar daĞlar DAĞlar DAĞ-lar
Çiçek Ğ Öz Şu Üç Âşık Îman Ûd ÇĞIİÖŞÜÂÎÛ
ABCDEFGHJKLMNOPQRSTUVWXYZ Émile ÀÖØÞ ßÿ A×b A÷b AΣσb
Şu dağlar olmasaydı,
Çiçeği solmasaydı.
Ölüm Allah'ın emri,
Ayrılık olmasaydı.
Şu dağlar olmasaydı,
Çiçeği solmasaydı.
Ölüm Allah'ın emri,
Ayrılık olmasaydı.
