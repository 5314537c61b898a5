{"name":"Põhjala Puit OÜ","registry_code":"19900011","vat_number":"EE199000111","email":"info@puit.example","contact":{"phone":"+372 5550 0101"},"capital":{"amount":2500.00,"currency":"EUR"},"activities":["16101"],"branches":[{"title":"Saeveski","address":{"street":"Saha tee 4","city":"Võru"},"staff":14},{"title":"Ladu","address":{"street":"Saha tee 4","city":"Võru"},"staff":3}]}
{"name":"Kolm Kringlit OÜ","registry_code":"19900022","vat_number":"EE199000222","email":"tere@kringel.example","contact":{"phone":"+372 5550 0102","website":"kringel.example"},"capital":{"amount":5000.00,"currency":"EUR"},"activities":["10711","56101"],"branches":[{"title":"Pagarikoda","address":{"street":"Jahu 7","city":"Tartu"},"staff":9},{"title":"Kohvik","address":{"street":"Kringli 2","city":"Tartu"},"staff":4},{"title":"Suvekiosk","address":{"street":"Liiva 1","city":"Pärnu"},"staff":1}]}
{"name":"Udusulg OÜ","registry_code":"19900033","email":"post@udusulg.example","capital":{"amount":0.01,"currency":"EUR"},"activities":["90031"],"branches":[]}
{"name":"Saare Sõudjad MTÜ","registry_code":"89900044","vat_number":null,"contact":{"phone":"+372 5550 0104"},"activities":[]}
{"name":"Jääpurikas AS","registry_code":"19900055","vat_number":"EE199000555","email":"myyk@purikas.example","contact":{},"capital":{"amount":25000.00,"currency":"EUR"},"activities":["10521"],"branches":[{"title":"Tehas","address":{"street":"Külma 12","city":"Rakvere"},"staff":61}]}
{"name":"Rändav Rätsep OÜ","registry_code":"19900066","vat_number":"","email":"","contact":{"phone":"+372 5550 0106"},"capital":{"amount":2500.00,"currency":"EUR"},"activities":["14131"],"branches":[{"title":"Töökoda","address":{"street":"Nõela 3","city":"Viljandi"},"staff":2},{"title":"Buss","staff":1}]}
{"name":"Kadakas ja Pojad TÜ","registry_code":"19900077","contact":{"website":"kadakas.example"},"activities":["16291"],"branches":[{"title":"Pood","address":{"street":"Tuuliku 8","city":"Kuressaare","unit":""},"staff":2},{"title":"Kontor","address":{"street":"Tuuliku 8","city":"Kuressaare"},"staff":0}]}
{"name":"Öökulli Tarkvara OÜ","registry_code":"19900088","vat_number":"EE199000888","email":"abi@kull.example","contact":{"phone":"+372 5550 0108","website":"kull.example"},"capital":{"amount":10000.00,"currency":"EUR"},"activities":["62011"],"branches":[{"title":"Arendus","address":{"street":"Biti 16","city":"Tallinn","unit":"4B"},"staff":22},{"title":"Tugi","address":{"street":"Biti 16","city":"Tallinn","unit":"4B"}}]}
