dağlardağlardağlardağlardağlardağlardağlardağlardağlardağlardağlardağlardağlardağlardağlar                                                                                  qxqxqxqxqxqxqxqxqxqxqxqxqxqxqxqxqxqxqxqxqxqxqxqxqxqxqxqxqxqxqxqxqxqxqxqxqxqxqxqxqx
LALALALALALALALALALALALALALALALALALALALALALALALALALALALALALALALALALALALALALALALALA
Şu dağlar olmasaydı,
Çiçeği solmasaydı.
Ölüm Allah'ın emri,
Ayrılık olmasaydı.
Şu dağlar olmasaydı,
Çiçeği solmasaydı.
Ölüm Allah'ın emri,
Ayrılık olmasaydı.
Şu dağlar olmasaydı,
Çiçeği solmasaydı.
Ölüm Allah'ın emri,
Ayrılık olmasaydı.
Şu dağlar olmasaydı,
Çiçeği solmasaydı.
Ölüm Allah'ın emri,
Ayrılık olmasaydı.
