İzmir'de İZMİR'de izmir'DE VAN'da VAN’da
evLERde KUŞlarDA gÖzÜmÜz o'Nun O'NUN
SAATler TBMM'de EV de,De EV-de
De
Şu dağlar olmasaydı,
Çiçeği solmasaydı.
Ölüm Allah'ın emri,
Ayrılık olmasaydı.
Şu dağlar olmasaydı,
Çiçeği solmasaydı.
Ölüm Allah'ın emri,
Ayrılık olmasaydı.
Şu dağlar olmasaydı,
Çiçeği solmasaydı.
Ölüm Allah'ın emri,
Ayrılık olmasaydı.
