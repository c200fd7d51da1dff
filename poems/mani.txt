Şu dağlar olmasaydı,
Çiçeği solmasaydı.
Ölüm Allah'ın emri,
Ayrılık olmasaydı.
