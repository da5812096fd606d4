<svg xmlns="http://www.w3.org/2000/svg" width="1547" height="888" viewBox="0 0 1547 888" font-family="Helvetica, Arial, sans-serif" font-size="13" fill="#1f2630">
<title>Store server uptime</title>
<rect width="1547" height="888" fill="#fff"/>
<text x="24" y="38" font-size="22" font-weight="bold">Store server uptime</text>
<text x="24" y="60" fill="#626b78">2027-01-04 00:00 until 2027-01-11 00:00, Europe/London (10,080 minutes)</text>
<rect x="219" y="76" width="14" height="14" fill="#a3d1bc"/>
<text x="239" y="87">Healthy</text><rect x="308" y="76" width="14" height="14" fill="#dcede5"/>
<text x="328" y="87">Healthy, closed</text><rect x="461" y="82" width="14" height="8" fill="#f0a81e"/>
<text x="481" y="87">One server</text><rect x="574" y="73" width="14" height="20" fill="#b3141f"/>
<text x="594" y="87">Cut off</text><rect x="663" y="73" width="14" height="20" fill="#e8808a"/>
<text x="683" y="87">Cut off, closed</text><rect x="816" y="76" width="14" height="14" fill="#5b8fd6"/>
<text x="836" y="87">Maintenance</text><rect x="937" y="76" width="14" height="14" fill="#9a9ea6"/>
<text x="957" y="87">Unknown</text>
<rect x="219" y="108" width="1" height="514" fill="#c4c9d1"/>
<text x="223" y="119" font-size="11" fill="#626b78">Mon 4 Jan</text><rect x="291" y="108" width="1" height="514" fill="#c4c9d1"/>
<text x="295" y="119" font-size="11" fill="#626b78">12:00</text><rect x="363" y="108" width="1" height="514" fill="#c4c9d1"/>
<text x="367" y="119" font-size="11" fill="#626b78">Tue 5 Jan</text><rect x="435" y="108" width="1" height="514" fill="#c4c9d1"/>
<text x="439" y="119" font-size="11" fill="#626b78">12:00</text><rect x="507" y="108" width="1" height="514" fill="#c4c9d1"/>
<text x="511" y="119" font-size="11" fill="#626b78">Wed 6 Jan</text><rect x="579" y="108" width="1" height="514" fill="#c4c9d1"/>
<text x="583" y="119" font-size="11" fill="#626b78">12:00</text><rect x="651" y="108" width="1" height="514" fill="#c4c9d1"/>
<text x="655" y="119" font-size="11" fill="#626b78">Thu 7 Jan</text><rect x="723" y="108" width="1" height="514" fill="#c4c9d1"/>
<text x="727" y="119" font-size="11" fill="#626b78">12:00</text><rect x="795" y="108" width="1" height="514" fill="#c4c9d1"/>
<text x="799" y="119" font-size="11" fill="#626b78">Fri 8 Jan</text><rect x="867" y="108" width="1" height="514" fill="#c4c9d1"/>
<text x="871" y="119" font-size="11" fill="#626b78">12:00</text><rect x="939" y="108" width="1" height="514" fill="#c4c9d1"/>
<text x="943" y="119" font-size="11" fill="#626b78">Sat 9 Jan</text><rect x="1011" y="108" width="1" height="514" fill="#c4c9d1"/>
<text x="1015" y="119" font-size="11" fill="#626b78">12:00</text><rect x="1083" y="108" width="1" height="514" fill="#c4c9d1"/>
<text x="1087" y="119" font-size="11" fill="#626b78">Sun 10 Jan</text><rect x="1155" y="108" width="1" height="514" fill="#c4c9d1"/>
<text x="1159" y="119" font-size="11" fill="#626b78">12:00</text>
<g text-anchor="end" font-size="11" fill="#626b78">
<text x="1417" y="158">During opening hours</text>
<text x="1317" y="173">Available</text>
<text x="1417" y="173">Downtime</text>
</g>
<g transform="translate(0 126)">
<text x="24" y="15" font-style="italic">Monitor</text>
<rect x="219" y="10" width="1008" height="2" fill="#626b78"/>
<path fill='#9a9ea6' d='M707 4h23V18h-23z'/>
</g>
<rect x='442' y='164' width='1' height='106' fill='#626b78'/><rect x='729' y='164' width='1' height='348' fill='#626b78'/><rect x='837' y='164' width='1' height='414' fill='#626b78'/><rect x='996' y='164' width='1' height='150' fill='#626b78'/><rect x='1080' y='164' width='1' height='216' fill='#626b78'/><rect x='1149' y='164' width='1' height='370' fill='#626b78'/><circle cx="442" cy="164" r="9" fill="#1f2630" stroke="#1f2630"/>
<text x="442" y="168" text-anchor="middle" font-size="11" fill="#fff">1</text>
<circle cx="729" cy="164" r="9" fill="#fff" stroke="#1f2630"/>
<text x="729" y="168" text-anchor="middle" font-size="11" fill="#1f2630">2</text>
<circle cx="837" cy="164" r="9" fill="#fff" stroke="#1f2630"/>
<text x="837" y="168" text-anchor="middle" font-size="11" fill="#1f2630">3</text>
<circle cx="996" cy="164" r="9" fill="#1f2630" stroke="#1f2630"/>
<text x="996" y="168" text-anchor="middle" font-size="11" fill="#fff">4</text>
<circle cx="1080" cy="164" r="9" fill="#fff" stroke="#1f2630"/>
<text x="1080" y="168" text-anchor="middle" font-size="11" fill="#1f2630">5</text>
<circle cx="1149" cy="164" r="9" fill="#fff" stroke="#1f2630"/>
<text x="1149" y="168" text-anchor="middle" font-size="11" fill="#1f2630">6</text>

<g transform="translate(0 178)">
<title>Carlisle. Healthy: 9640 min, One server: 0 min, Cut off: 215 min, Maintenance: 0 min, Unknown: 225 min</title>
<text x="24" y="15">Carlisle</text>
<text x="123" y="15" fill="#626b78">North</text>
<path fill='#a3d1bc' d='M219 4h1008V18h-1008z'/><path fill='#dcede5' d='M219 4h42V18h-42zM351 4h54V18h-54zM495 4h54V18h-54zM639 4h54V18h-54zM783 4h54V18h-54zM927 4h54V18h-54zM1071 4h72V18h-72zM1179 4h48V18h-48z'/><path fill='#9a9ea6' d='M707 4h23V18h-23z'/><path fill='#e8808a' d='M442 1h22V21h-22z'/><path fill='#b3141f' d='M442 1h22V21h-22z'/>
<text x="1317" y="15" text-anchor="end" fill="#b3141f" font-weight="700">96.11%</text>
<text x="1417" y="15" text-anchor="end" fill="#626b78">3h 35m</text>
</g>
<g transform="translate(0 200)">
<title>Durham. Healthy: 9640 min, One server: 0 min, Cut off: 215 min, Maintenance: 0 min, Unknown: 225 min</title>
<text x="24" y="15">Durham</text>
<text x="123" y="15" fill="#626b78">North</text>
<path fill='#a3d1bc' d='M219 4h1008V18h-1008z'/><path fill='#dcede5' d='M219 4h42V18h-42zM351 4h54V18h-54zM495 4h54V18h-54zM639 4h54V18h-54zM783 4h54V18h-54zM927 4h54V18h-54zM1071 4h72V18h-72zM1179 4h48V18h-48z'/><path fill='#9a9ea6' d='M707 4h23V18h-23z'/><path fill='#e8808a' d='M442 1h22V21h-22z'/><path fill='#b3141f' d='M442 1h22V21h-22z'/>
<text x="1317" y="15" text-anchor="end" fill="#b3141f" font-weight="700">96.11%</text>
<text x="1417" y="15" text-anchor="end" fill="#626b78">3h 35m</text>
</g>
<g transform="translate(0 222)">
<title>Leeds. Healthy: 9255 min, One server: 384 min, Cut off: 216 min, Maintenance: 0 min, Unknown: 225 min</title>
<text x="24" y="15">Leeds</text>
<text x="123" y="15" fill="#626b78">North</text>
<path fill='#a3d1bc' d='M219 4h1008V18h-1008z'/><path fill='#dcede5' d='M219 4h36V18h-36zM363 4h36V18h-36zM507 4h36V18h-36zM651 4h36V18h-36zM795 4h36V18h-36zM939 4h36V18h-36zM1083 4h60V18h-60zM1179 4h48V18h-48z'/><path fill='#9a9ea6' d='M707 4h23V18h-23z'/><path fill='#f0a81e' d='M463 10h39V18h-39z'/><path fill='#e8808a' d='M442 1h22V21h-22z'/><path fill='#b3141f' d='M442 1h22V21h-22z'/>
<text x="1317" y="15" text-anchor="end" fill="#b3141f" font-weight="700">96.73%</text>
<text x="1417" y="15" text-anchor="end" fill="#626b78">3h 36m</text>
</g>
<g transform="translate(0 244)">
<title>Newcastle. Healthy: 9640 min, One server: 0 min, Cut off: 215 min, Maintenance: 0 min, Unknown: 225 min</title>
<text x="24" y="15">Newcastle</text>
<text x="123" y="15" fill="#626b78">North</text>
<path fill='#a3d1bc' d='M219 4h1008V18h-1008z'/><path fill='#dcede5' d='M219 4h36V18h-36zM363 4h36V18h-36zM507 4h36V18h-36zM651 4h36V18h-36zM795 4h36V18h-36zM939 4h36V18h-36zM1083 4h60V18h-60zM1179 4h48V18h-48z'/><path fill='#9a9ea6' d='M707 4h23V18h-23z'/><path fill='#e8808a' d='M442 1h22V21h-22z'/><path fill='#b3141f' d='M442 1h22V21h-22z'/>
<text x="1317" y="15" text-anchor="end" fill="#b3141f" font-weight="700">96.74%</text>
<text x="1417" y="15" text-anchor="end" fill="#626b78">3h 35m</text>
</g>
<g transform="translate(0 266)">
<title>York. Healthy: 9565 min, One server: 0 min, Cut off: 290 min, Maintenance: 0 min, Unknown: 225 min</title>
<text x="24" y="15">York</text>
<text x="123" y="15" fill="#626b78">North</text>
<path fill='#a3d1bc' d='M219 4h1008V18h-1008z'/><path fill='#dcede5' d='M219 4h42V18h-42zM351 4h54V18h-54zM495 4h54V18h-54zM639 4h54V18h-54zM783 4h54V18h-54zM927 4h54V18h-54zM1071 4h72V18h-72zM1179 4h48V18h-48z'/><path fill='#9a9ea6' d='M707 4h23V18h-23z'/><path fill='#e8808a' d='M442 1h22V21h-22zM996 1h8V21h-8z'/><path fill='#b3141f' d='M442 1h22V21h-22zM996 1h8V21h-8z'/>
<text x="1317" y="15" text-anchor="end" fill="#b3141f" font-weight="700">94.76%</text>
<text x="1417" y="15" text-anchor="end" fill="#626b78">4h 50m</text>
</g>
<g transform="translate(0 288)">
<title>Aberdeen. Healthy: 9385 min, One server: 380 min, Cut off: 90 min, Maintenance: 0 min, Unknown: 225 min</title>
<text x="24" y="15">Aberdeen</text>
<text x="123" y="15" fill="#626b78">Scotland</text>
<path fill='#a3d1bc' d='M219 4h1008V18h-1008z'/><path fill='#dcede5' d='M219 4h42V18h-42zM351 4h54V18h-54zM495 4h54V18h-54zM639 4h54V18h-54zM783 4h54V18h-54zM927 4h54V18h-54zM1071 4h54V18h-54zM1215 4h12V18h-12z'/><path fill='#9a9ea6' d='M707 4h23V18h-23z'/><path fill='#f0a81e' d='M951 10h38V18h-38z'/><path fill='#e8808a' d='M996 1h10V21h-10z'/><path fill='#b3141f' d='M996 1h10V21h-10z'/>
<text x="1317" y="15" text-anchor="end" fill="#b3141f" font-weight="700">98.51%</text>
<text x="1417" y="15" text-anchor="end" fill="#626b78">1h 30m</text>
</g>
<g transform="translate(0 310)">
<title>Truro. Healthy: 9785 min, One server: 0 min, Cut off: 70 min, Maintenance: 0 min, Unknown: 225 min</title>
<text x="24" y="15">Truro</text>
<text x="123" y="15" fill="#626b78">South West</text>
<path fill='#a3d1bc' d='M219 4h1008V18h-1008z'/><path fill='#dcede5' d='M219 4h48V18h-48zM297 4h6V18h-6zM333 4h78V18h-78zM441 4h6V18h-6zM477 4h78V18h-78zM585 4h6V18h-6zM621 4h78V18h-78zM729 4h6V18h-6zM765 4h78V18h-78zM873 4h6V18h-6zM909 4h78V18h-78zM1017 4h6V18h-6zM1053 4h174V18h-174z'/><path fill='#9a9ea6' d='M707 4h23V18h-23z'/><path fill='#e8808a' d='M996 1h8V21h-8z'/><path fill='#b3141f' d='M996 1h8V21h-8z'/>
<text x="1317" y="15" text-anchor="end" fill="#b3141f" font-weight="700">97.92%</text>
<text x="1417" y="15" text-anchor="end" fill="#626b78">1h 10m</text>
</g>
<g transform="translate(0 332)">
<title>Birmingham. Healthy: 9735 min, One server: 0 min, Cut off: 0 min, Maintenance: 120 min, Unknown: 225 min</title>
<text x="24" y="15">Birmingham</text>
<text x="123" y="15" fill="#626b78">Midlands</text>
<path fill='#a3d1bc' d='M219 4h1008V18h-1008z'/><path fill='#9a9ea6' d='M707 4h23V18h-23z'/><path fill='#5b8fd6' d='M514 4h13V18h-13z'/>
<text x="1317" y="15" text-anchor="end" fill="#1f2630" font-weight="400">100.00%</text>
<text x="1417" y="15" text-anchor="end" fill="#626b78">–</text>
</g>
<g transform="translate(0 354)">
<title>Coventry. Healthy: 9723 min, One server: 12 min, Cut off: 0 min, Maintenance: 120 min, Unknown: 225 min</title>
<text x="24" y="15">Coventry</text>
<text x="123" y="15" fill="#626b78">Midlands</text>
<path fill='#a3d1bc' d='M219 4h1008V18h-1008z'/><path fill='#dcede5' d='M219 4h42V18h-42zM351 4h54V18h-54zM495 4h54V18h-54zM639 4h54V18h-54zM783 4h54V18h-54zM927 4h54V18h-54zM1071 4h72V18h-72zM1179 4h48V18h-48z'/><path fill='#9a9ea6' d='M707 4h23V18h-23z'/><path fill='#5b8fd6' d='M514 4h13V18h-13z'/><path fill='#f0a81e' d='M1101 10h3V18h-3z'/>
<text x="1317" y="15" text-anchor="end" fill="#1f2630" font-weight="400">100.00%</text>
<text x="1417" y="15" text-anchor="end" fill="#626b78">–</text>
</g>
<g transform="translate(0 376)">
<title>Derby. Healthy: 9435 min, One server: 0 min, Cut off: 300 min, Maintenance: 120 min, Unknown: 225 min</title>
<text x="24" y="15">Derby</text>
<text x="123" y="15" fill="#626b78">Midlands</text>
<path fill='#a3d1bc' d='M219 4h1008V18h-1008z'/><path fill='#dcede5' d='M219 4h42V18h-42zM351 4h54V18h-54zM495 4h54V18h-54zM639 4h54V18h-54zM783 4h54V18h-54zM927 4h54V18h-54zM1071 4h72V18h-72zM1179 4h48V18h-48z'/><path fill='#9a9ea6' d='M707 4h23V18h-23z'/><path fill='#5b8fd6' d='M514 4h13V18h-13z'/><path fill='#e8808a' d='M1080 1h30V21h-30z'/>
<text x="1317" y="15" text-anchor="end" fill="#1f2630" font-weight="400">100.00%</text>
<text x="1417" y="15" text-anchor="end" fill="#626b78">–</text>
</g>
<g transform="translate(0 398)">
<title>Leicester. Healthy: 9735 min, One server: 0 min, Cut off: 0 min, Maintenance: 120 min, Unknown: 225 min</title>
<text x="24" y="15">Leicester</text>
<text x="123" y="15" fill="#626b78">Midlands</text>
<path fill='#a3d1bc' d='M219 4h1008V18h-1008z'/><path fill='#dcede5' d='M219 4h42V18h-42zM351 4h54V18h-54zM495 4h54V18h-54zM639 4h54V18h-54zM783 4h54V18h-54zM927 4h54V18h-54zM1071 4h72V18h-72zM1179 4h48V18h-48z'/><path fill='#9a9ea6' d='M707 4h23V18h-23z'/><path fill='#5b8fd6' d='M514 4h13V18h-13z'/>
<text x="1317" y="15" text-anchor="end" fill="#1f2630" font-weight="400">100.00%</text>
<text x="1417" y="15" text-anchor="end" fill="#626b78">–</text>
</g>
<g transform="translate(0 420)">
<title>Nottingham. Healthy: 9735 min, One server: 0 min, Cut off: 0 min, Maintenance: 120 min, Unknown: 225 min</title>
<text x="24" y="15">Nottingham</text>
<text x="123" y="15" fill="#626b78">Midlands</text>
<path fill='#a3d1bc' d='M219 4h1008V18h-1008z'/><path fill='#dcede5' d='M219 4h42V18h-42zM351 4h54V18h-54zM495 4h54V18h-54zM639 4h54V18h-54zM783 4h54V18h-54zM927 4h54V18h-54zM1071 4h72V18h-72zM1179 4h48V18h-48z'/><path fill='#9a9ea6' d='M707 4h23V18h-23z'/><path fill='#5b8fd6' d='M514 4h13V18h-13z'/>
<text x="1317" y="15" text-anchor="end" fill="#1f2630" font-weight="400">100.00%</text>
<text x="1417" y="15" text-anchor="end" fill="#626b78">–</text>
</g>
<g transform="translate(0 442)">
<title>Dundee. Healthy: 6975 min, One server: 2880 min, Cut off: 0 min, Maintenance: 0 min, Unknown: 225 min</title>
<text x="24" y="15">Dundee</text>
<text x="123" y="15" fill="#626b78">Scotland</text>
<path fill='#a3d1bc' d='M219 4h1008V18h-1008z'/><path fill='#dcede5' d='M219 4h42V18h-42zM351 4h54V18h-54zM495 4h54V18h-54zM639 4h54V18h-54zM783 4h54V18h-54zM927 4h54V18h-54zM1071 4h54V18h-54zM1215 4h12V18h-12z'/><path fill='#9a9ea6' d='M707 4h23V18h-23z'/><path fill='#f0a81e' d='M331 10h250V18h-250zM951 10h38V18h-38z'/>
<text x="1317" y="15" text-anchor="end" fill="#1f2630" font-weight="400">100.00%</text>
<text x="1417" y="15" text-anchor="end" fill="#626b78">–</text>
</g>
<g transform="translate(0 464)">
<title>Edinburgh. Healthy: 9475 min, One server: 380 min, Cut off: 0 min, Maintenance: 0 min, Unknown: 225 min</title>
<text x="24" y="15">Edinburgh</text>
<text x="123" y="15" fill="#626b78">Scotland</text>
<path fill='#a3d1bc' d='M219 4h1008V18h-1008z'/><path fill='#9a9ea6' d='M707 4h23V18h-23z'/><path fill='#f0a81e' d='M951 10h38V18h-38z'/>
<text x="1317" y="15" text-anchor="end" fill="#1f2630" font-weight="400">100.00%</text>
<text x="1417" y="15" text-anchor="end" fill="#626b78">–</text>
</g>
<g transform="translate(0 486)">
<title>Glasgow. Healthy: 9475 min, One server: 380 min, Cut off: 0 min, Maintenance: 0 min, Unknown: 225 min</title>
<text x="24" y="15">Glasgow</text>
<text x="123" y="15" fill="#626b78">Scotland</text>
<path fill='#a3d1bc' d='M219 4h1008V18h-1008z'/><path fill='#dcede5' d='M219 4h42V18h-42zM357 4h48V18h-48zM501 4h48V18h-48zM645 4h48V18h-48zM789 4h48V18h-48zM951 4h30V18h-30zM1095 4h36V18h-36zM1215 4h12V18h-12z'/><path fill='#9a9ea6' d='M707 4h23V18h-23z'/><path fill='#f0a81e' d='M951 10h38V18h-38z'/>
<text x="1317" y="15" text-anchor="end" fill="#1f2630" font-weight="400">100.00%</text>
<text x="1417" y="15" text-anchor="end" fill="#626b78">–</text>
</g>
<g transform="translate(0 508)">
<title>Inverness. Healthy: 9180 min, One server: 380 min, Cut off: 295 min, Maintenance: 0 min, Unknown: 225 min</title>
<text x="24" y="15">Inverness</text>
<text x="123" y="15" fill="#626b78">Scotland</text>
<path fill='#a3d1bc' d='M219 4h1008V18h-1008z'/><path fill='#dcede5' d='M219 4h192V18h-192zM483 4h72V18h-72zM627 4h72V18h-72zM771 4h72V18h-72zM915 4h72V18h-72zM1059 4h168V18h-168z'/><path fill='#9a9ea6' d='M707 4h23V18h-23z'/><path fill='#f0a81e' d='M951 10h38V18h-38z'/><path fill='#e8808a' d='M729 1h30V21h-30z'/><path fill='#b3141f' d='M729 1h30V21h-30z'/>
<text x="1317" y="15" text-anchor="end" fill="#b3141f" font-weight="700">91.25%</text>
<text x="1417" y="15" text-anchor="end" fill="#626b78">4h 55m</text>
</g>
<g transform="translate(0 530)">
<title>Bath. Healthy: 9852 min, One server: 0 min, Cut off: 3 min, Maintenance: 0 min, Unknown: 225 min</title>
<text x="24" y="15">Bath</text>
<text x="123" y="15" fill="#626b78">South West</text>
<path fill='#a3d1bc' d='M219 4h1008V18h-1008z'/><path fill='#dcede5' d='M219 4h42V18h-42zM351 4h54V18h-54zM495 4h54V18h-54zM639 4h54V18h-54zM783 4h54V18h-54zM927 4h54V18h-54zM1071 4h72V18h-72zM1179 4h48V18h-48z'/><path fill='#9a9ea6' d='M707 4h23V18h-23z'/><path fill='#e8808a' d='M1149 1h3V21h-3z'/><path fill='#b3141f' d='M1149 1h3V21h-3z'/>
<text x="1317" y="15" text-anchor="end" fill="#b3141f" font-weight="700">99.94%</text>
<text x="1417" y="15" text-anchor="end" fill="#626b78">3m</text>
</g>
<g transform="translate(0 552)">
<title>Bristol. Healthy: 6395 min, One server: 3460 min, Cut off: 0 min, Maintenance: 0 min, Unknown: 225 min</title>
<text x="24" y="15">Bristol</text>
<text x="123" y="15" fill="#626b78">South West</text>
<path fill='#a3d1bc' d='M219 4h1008V18h-1008z'/><path fill='#dcede5' d='M219 4h36V18h-36zM363 4h36V18h-36zM507 4h36V18h-36zM651 4h36V18h-36zM795 4h36V18h-36zM939 4h36V18h-36zM1083 4h60V18h-60zM1179 4h48V18h-48z'/><path fill='#9a9ea6' d='M707 4h23V18h-23z'/><path fill='#f0a81e' d='M881 10h346V18h-346z'/>
<text x="1317" y="15" text-anchor="end" fill="#1f2630" font-weight="400">100.00%</text>
<text x="1417" y="15" text-anchor="end" fill="#626b78">–</text><rect x="1431" y="2" width="92" height="18" rx="3" fill="#f0a81e"/>
<text x="1437" y="15" font-family="monospace" font-weight="bold" textLength="80" lengthAdjust="spacingAndGlyphs">b not back</text>
</g>
<g transform="translate(0 574)">
<title>Exeter. Healthy: 9620 min, One server: 0 min, Cut off: 85 min, Maintenance: 150 min, Unknown: 225 min</title>
<text x="24" y="15">Exeter</text>
<text x="123" y="15" fill="#626b78">South West</text>
<path fill='#a3d1bc' d='M219 4h1008V18h-1008z'/><path fill='#dcede5' d='M219 4h42V18h-42zM351 4h54V18h-54zM495 4h54V18h-54zM639 4h54V18h-54zM783 4h54V18h-54zM927 4h54V18h-54zM1071 4h72V18h-72zM1179 4h48V18h-48z'/><path fill='#9a9ea6' d='M707 4h23V18h-23z'/><path fill='#5b8fd6' d='M822 4h15V18h-15z'/><path fill='#e8808a' d='M837 1h9V21h-9z'/><path fill='#b3141f' d='M837 1h9V21h-9z'/>
<text x="1317" y="15" text-anchor="end" fill="#b3141f" font-weight="700">98.46%</text>
<text x="1417" y="15" text-anchor="end" fill="#626b78">1h 25m</text>
</g>
<g transform="translate(0 596)">
<title>Plymouth. Healthy: 9335 min, One server: 520 min, Cut off: 0 min, Maintenance: 0 min, Unknown: 225 min</title>
<text x="24" y="15">Plymouth</text>
<text x="123" y="15" fill="#626b78">South West</text>
<path fill='#a3d1bc' d='M219 4h1008V18h-1008z'/><path fill='#dcede5' d='M219 4h42V18h-42zM351 4h54V18h-54zM495 4h54V18h-54zM639 4h54V18h-54zM783 4h54V18h-54zM927 4h54V18h-54zM1071 4h72V18h-72zM1179 4h48V18h-48z'/><path fill='#9a9ea6' d='M707 4h23V18h-23z'/><path fill='#f0a81e' d='M951 10h53V18h-53z'/>
<text x="1317" y="15" text-anchor="end" fill="#1f2630" font-weight="400">100.00%</text>
<text x="1417" y="15" text-anchor="end" fill="#626b78">–</text>
</g>
<text x='24' y='657' font-weight='bold'>Incidents</text><circle cx="33" cy="675" r="9" fill="#1f2630" stroke="#1f2630"/>
<text x="33" y="679" text-anchor="middle" font-size="11" fill="#fff">1</text>

<text x="194" y="679" text-anchor="end">2027-01-05 13:10</text>
<text x="294" y="679" text-anchor="end">3h 36m</text>
<text x="314" y="679">Regional: North<tspan dx="12" fill="#626b78">5 stores: Carlisle, Durham, Leeds, Newcastle, York</tspan></text>
<circle cx="33" cy="697" r="9" fill="#fff" stroke="#1f2630"/>
<text x="33" y="701" text-anchor="middle" font-size="11" fill="#1f2630">2</text>

<text x="194" y="701" text-anchor="end">by 2027-01-07 13:05</text>
<text x="294" y="701" text-anchor="end">4h 55m</text>
<text x="314" y="701">Single store<tspan dx="12" fill="#626b78">Inverness</tspan></text>
<circle cx="33" cy="719" r="9" fill="#fff" stroke="#1f2630"/>
<text x="33" y="723" text-anchor="middle" font-size="11" fill="#1f2630">3</text>

<text x="194" y="723" text-anchor="end">2027-01-08 07:00</text>
<text x="294" y="723" text-anchor="end">1h 25m</text>
<text x="314" y="723">Single store<tspan dx="12" fill="#626b78">Exeter</tspan></text>
<circle cx="33" cy="741" r="9" fill="#1f2630" stroke="#1f2630"/>
<text x="33" y="745" text-anchor="middle" font-size="11" fill="#fff">4</text>

<text x="194" y="745" text-anchor="end">2027-01-09 09:30</text>
<text x="294" y="745" text-anchor="end">1h 31m</text>
<text x="314" y="745">Scattered stores<tspan dx="12" fill="#626b78">3 stores: Aberdeen, Truro, York</tspan></text>
<circle cx="33" cy="763" r="9" fill="#fff" stroke="#1f2630"/>
<text x="33" y="767" text-anchor="middle" font-size="11" fill="#1f2630">5</text>

<text x="194" y="767" text-anchor="end">2027-01-09 23:30</text>
<text x="294" y="767" text-anchor="end">5h 0m</text>
<text x="314" y="767">Single store<tspan dx="12" fill="#626b78">Derby</tspan></text>
<circle cx="33" cy="785" r="9" fill="#fff" stroke="#1f2630"/>
<text x="33" y="789" text-anchor="middle" font-size="11" fill="#1f2630">6</text>

<text x="194" y="789" text-anchor="end">2027-01-10 11:02</text>
<text x="294" y="789" text-anchor="end">3m</text>
<text x="314" y="789">Single store<tspan dx="12" fill="#626b78">Bath</tspan></text>
<text x='24' y='835' font-weight='bold'>Shared server faults</text>
<rect x="24" y="844" width="76" height="18" rx="3" fill="#f0a81e"/>
<text x="30" y="857" font-family="monospace" font-weight="bold" textLength="64" lengthAdjust="spacingAndGlyphs">Shared 1</text>
<text x="250" y="857" text-anchor="end">2027-01-09 02:00</text>
<text x="350" y="857" text-anchor="end">6 stores</text>
<text x="370" y="857">Regional: Scotland, and 1 elsewhere</text>
</svg>
