<meta charset="utf-8"><h1>ปี 2540</h1>
