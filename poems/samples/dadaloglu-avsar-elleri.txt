Kalktı göç eyledi Avşar elleri,
Ağır ağır giden eller bizimdir.
Arap atlar yakın eder ırağı,
Yüce dağdan aşan yollar bizimdir.

Belimizde kılıcımız Kirmani,
Taşı deler mızrağımın temreni.
Hakkımızda devlet etmiş fermanı,
Ferman padişahın, dağlar bizimdir.
