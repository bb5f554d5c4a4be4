"""Makes up a ministry's saved site to time linkcheck on.

usage: python3 bench/make_site.py FOLDER [PAGES]

It writes FOLDER/site and FOLDER/redirects.txt. The site's host is www.moe.example, and its
100,000 pages take 3 GB.
"""
import os
import posixpath
import random
import sys
from multiprocessing import Pool
from urllib.parse import quote

HOST = "www.moe.example"
THAI = """ข่าว ประกาศ รายงาน แผน งบประมาณ ประชุม คำสั่ง ระเบียบ โครงการ อบรม จัดซื้อ จัดจ้าง สรุป ผล
การศึกษา นโยบาย ครู นักเรียน โรงเรียน เขต จังหวัด ประจำปี คู่มือ แบบฟอร์ม สถิติ วิจัย พัฒนา บุคลากร
กิจกรรม หลักสูตร ทุน สอบ รับสมัคร มาตรฐาน ประเมิน กฎหมาย บริการ ข้อมูล ภาพ เอกสาร""".split()
LATIN = "news report plan budget meeting order project form photo doc about policy".split()
SECTIONS = ["content", "summary", "contact", "สรุป", "เอกสารแนบ", "รายละเอียด"]

top = sys.argv[1]
page_count = int(sys.argv[2]) if len(sys.argv) > 2 else 100_000
rng = random.Random(1)


def new_name(rng):
    if rng.random() < 0.2:
        return "-".join(rng.sample(LATIN, 2)) + str(rng.randrange(1000))
    return "".join(rng.sample(THAI, rng.randint(2, 3))) + rng.choice(["", f"-{rng.randrange(100)}"])


def mistake(path, rng):
    """Returns a path that's usually a typo or a moved folder away from this one."""
    folder, name = posixpath.split(path)
    stem, extension = posixpath.splitext(name)
    kind = rng.random()
    if kind < 0.35:
        return f"{rng.choice(folders)}/{name}"
    if kind < 0.45:
        return f"{folder}/{new_name(rng)}เก่า{extension}"
    for _ in range(rng.choice([1, 1, 1, 2])):
        at = rng.randrange(len(stem) - 1)
        one, two, other = stem[at], stem[at + 1], rng.choice(stem)
        stem = stem[:at] + rng.choice([two, two + one, other + two, other + one + two]) + stem[at + 2:]
    return f"{folder}/{stem}{extension}"


departments = [
    "/" + (f"{rng.choice(LATIN)}{n}" if n % 6 == 0 else "สำนัก" + THAI[n % 40] + THAI[n // 2])
    for n in range(max(2, page_count * 60 // 100_000))
]
folders = [f"{department}/{year}" for department in departments for year in range(2540, 2569)]
pages_in = {folder: [f"{folder}/index.html"] for folder in ["", *departments, *folders]}
others_in = {folder: [f"{folder}/logo.gif"] for folder in pages_in}
for listing, extensions in (pages_in, [".html"] * 4 + [".htm"]), (others_in, [".pdf", ".jpg", ".doc"]):
    for _ in range(page_count - len(listing)):
        folder = rng.choice(folders)
        while (path := f"{folder}/{new_name(rng)}{rng.choice(extensions)}") in listing[folder]:
            pass
        listing[folder].append(path)
pages = [path for paths in pages_in.values() for path in paths]
others = [path for paths in others_in.values() for path in paths]

# Most redirects go straight to a page, a quarter go on to another, and a few of those loop.
moved = [f"/old{rng.choice(folders)}/{new_name(rng)}_{n}.asp" for n in range(page_count // 5)]
moved_to = [moved[n - 1] if n and rng.random() < 0.25 else rng.choice(pages) for n in range(len(moved))]
for n in range(0, len(moved) - 1, 1000):
    moved_to[n], moved_to[n + 1] = moved[n + 1], moved[n]
missing = [mistake(rng.choice(rng.choice([pages, others])), rng) for _ in range(page_count * 72 // 100)]

menus = {}
for department in ["", *departments]:
    years = [folder for folder in folders if folder.startswith(department + "/")][:29]
    menu = ["/"] + [f"{folder}/" for folder in (years if department else departments)]
    while len(menu) < 80:
        menu.append(rng.choice(rng.choice([pages_in[rng.choice(years)]] * 8 + [others, moved])))
    if rng.random() < 0.5:
        menu[-1] = rng.choice(missing)
    menus[department] = [(path, rng.random() < 0.47, rng.random() < 0.1, new_name(rng)) for path in menu]
sentences = [" ".join("".join(rng.sample(THAI, 4)) for _ in range(rng.randint(1, 6))) for _ in range(5000)]


def own_link(folder, encoding, rng):
    kind = rng.random()
    section = ""
    if kind < 0.04:
        return f"https://www.other{rng.randrange(500)}.example/view.php?id={rng.randrange(9999)}&amp;lang=th"
    if kind < 0.1:
        return "#" + rng.choice(SECTIONS)
    if kind < 0.195:
        path = rng.choice(missing)
    elif kind < 0.24:
        path = rng.choice(moved)
    elif kind < 0.5:
        path = rng.choice(rng.choice([others_in[folder], others]))
    else:
        path = rng.choice(rng.choice([pages_in[folder], pages]))
        if rng.random() < 0.15:
            section = "#" + (rng.choice(SECTIONS) if rng.random() < 0.99 else "sumary")
    form = rng.random()
    if form < 0.45:
        path = posixpath.relpath(path, folder or "/")
    link = path + section
    if rng.random() < 0.53:
        link = quote(link, safe="/#", encoding=encoding)
    return f"https://{HOST}{link}" if form > 0.85 else link


def write_page(path):
    rng = random.Random(path)
    folder = path.rpartition("/")[0]
    encoding = "tis-620" if rng.randrange(7) == 0 else "utf-8"
    lines = [
        f'<!DOCTYPE html>\n<html lang="th">\n<head>\n<meta charset="{encoding}">',
        f"<title>{new_name(rng)}</title>\n<script>",
        'for (var i = 0; i < items.length; i++) { document.write("<a href=" + items[i] + ">"); }\n' * 6,
        f'</script>\n</head>\n<body>\n<!-- {rng.choice(sentences)} <a href="gone.html">old</a> -->',
        '<ul class="menu">',
    ]
    for target, is_escaped, is_full, label in menus["/".join(folder.split("/")[:2])]:
        link = quote(target, encoding=encoding) if is_escaped else target
        lines.append(f'<li><a href="{f"https://{HOST}" * is_full}{link}">{label[:10]}</a></li>')
    lines.append('</ul>\n<table border="0" width="100%">')
    rows = [f'<tr><th id="{name}">{new_name(rng)}</th></tr>' for name in SECTIONS]
    for _ in range(rng.randint(5, 55)):
        link = own_link(folder, encoding, rng)
        cell = f'<img src="{link}" alt="ภาพ">' if link.endswith("jpg") else f'<a href="{link}">{new_name(rng)}</a>'
        rows.append(f'<tr><td class="item">{cell}</td></tr>')
    rows += [f'<tr><td>{n}</td><td class="text">{rng.choice(sentences)}</td></tr>' for n in range(36)]
    rng.shuffle(rows)
    with open(f"{top}/site{path}", "w", encoding=encoding) as file:
        file.write("\n".join(lines + rows) + "\n</table>\n</body>\n</html>\n")


for folder in folders:
    os.makedirs(f"{top}/site{folder}")
for path in others:
    open(f"{top}/site{path}", "w").close()
with open(f"{top}/redirects.txt", "w", encoding="utf-8") as table:
    for old, new in zip(moved, moved_to):
        print(*(quote(path) if rng.random() < 0.5 else path for path in (old, new)), 301, file=table)
with Pool() as pool:
    pool.map(write_page, pages, 500)
