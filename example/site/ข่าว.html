<meta charset="utf-8"><h1 id="budget">งบประมาณ</h1>
