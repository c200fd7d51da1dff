İlim ilim bilmektir
İlim kendin bilmektir
Sen kendini bilmezsin
Ya nice okumaktır

Okumaktan murat ne
Kişi Hakk'ı bilmektir
Çün okudun bilmezsin
Ha bir kuru emektir
