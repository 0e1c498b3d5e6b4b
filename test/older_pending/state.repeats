{»¿gÿ_%¼²ֽ"ַי·תF™ÿp^׃	~9{ע9םˆcUֱ