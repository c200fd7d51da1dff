Aşkın aldı benden beni
Bana seni gerek seni
Ben yanarım dünü günü
Bana seni gerek seni

Ne varlığa sevinirim
Ne yokluğa yerinirim
Aşkın ile avunurum
Bana seni gerek seni

Aşkın âşıklar öldürür
Aşk denizine daldırır
Tecelli ile doldurur
Bana seni gerek seni

Yunus'dürür benim adım
Gün geçtikçe artar odum
İki cihanda maksudum
Bana seni gerek seni
