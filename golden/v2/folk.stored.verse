�Роза�9&�