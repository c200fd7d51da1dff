Ben yürürüm yane yane
Aşk boyadı beni kane
Ne âkilem ne divane
Gel gör beni aşk neyledi

Gâh eserim yeller gibi
Gâh tozarım yollar gibi
Gâh akarım seller gibi
Gel gör beni aşk neyledi

Akar sulayın çağlarım
Dertli ciğerim dağlarım
Şeyhim anuban ağlarım
Gel gör beni aşk neyledi

Ya elim al kaldır beni
Ya vaslına erdir beni
Çok ağlattın güldür beni
Gel gör beni aşk neyledi
