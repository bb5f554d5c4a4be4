# old       new         status
/news.html  /ข่าว.html  301
/contact    /contact
