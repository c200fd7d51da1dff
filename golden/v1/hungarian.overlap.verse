©„SÒÏ¡gjK¢PÜá±_ãÎ†üã