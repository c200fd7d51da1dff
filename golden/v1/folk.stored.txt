Роза