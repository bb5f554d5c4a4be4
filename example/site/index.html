<meta charset="utf-8"><title>กระทรวง</title>
<a href="%E0%B8%82%E0%B9%88%E0%B8%B2%E0%B8%A7.html#budget">งบประมาณ</a>
<a href="ข้าว.html">ข่าว</a>
<a href="https://www.moe.example/news.html#budgte">งบประมาณ</a>
<a href="/contact">ติดต่อ</a>
<!-- <a href="2540.html">ปี 2540</a> -->
