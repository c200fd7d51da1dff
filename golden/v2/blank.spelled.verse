Дh%“[гиФІoўаздaђ9a&С©wK¶iEВm—:юо?7Њjm!њ5љБLh'vtчќл>« ќАью€ўя@}-