<?xml version="1.0" encoding="UTF-8"?>
<plist version="1.0">
<dict>
  <key>F</key><dict><key>public.kern2.A</key><integer>-55</integer></dict>
  <key>L</key><dict><key>public.kern2.T</key><integer>-95</integer><key>public.kern2.V</key><integer>-85</integer><key>public.kern2.A</key><integer>-5</integer></dict>
  <key>P</key><dict><key>public.kern2.A</key><integer>-65</integer><key>public.kern2.period</key><integer>-120</integer></dict>
  <key>T</key><dict><key>public.kern2.o</key><integer>-80</integer><key>odieresis</key><integer>0</integer></dict>
  <key>W</key><dict><key>public.kern2.A</key><integer>-60</integer></dict>
  <key>f</key><dict><key>i</key><integer>10</integer><key>t</key><integer>10</integer></dict>
  <key>public.kern1.A</key><dict><key>public.kern2.O</key><integer>-30</integer><key>public.kern2.T</key><integer>-85</integer><key>public.kern2.V</key><integer>-80</integer><key>W</key><integer>-60</integer><key>public.kern2.Y</key><integer>-95</integer><key>public.kern2.v</key><integer>-40</integer></dict>
  <key>public.kern1.K</key><dict><key>public.kern2.O</key><integer>-40</integer></dict>
  <key>public.kern1.O</key><dict><key>public.kern2.A</key><integer>-30</integer><key>public.kern2.V</key><integer>-25</integer><key>Z</key><integer>-15</integer></dict>
  <key>public.kern1.T</key><dict><key>public.kern2.A</key><integer>-85</integer><key>public.kern2.a</key><integer>-70</integer><key>public.kern2.n</key><integer>-45</integer><key>public.kern2.o</key><integer>-80</integer><key>public.kern2.period</key><integer>-100</integer><key>public.kern2.v</key><integer>-35</integer><key>adieresis</key><integer>-20</integer><key>odieresis</key><integer>-30</integer><key>s</key><integer>-60</integer><key>z</key><integer>-40</integer></dict>
  <key>public.kern1.V</key><dict><key>public.kern2.A</key><integer>-80</integer><key>public.kern2.a</key><integer>-50</integer><key>public.kern2.o</key><integer>-55</integer><key>public.kern2.period</key><integer>-95</integer></dict>
  <key>public.kern1.Y</key><dict><key>public.kern2.A</key><integer>-95</integer><key>public.kern2.a</key><integer>-85</integer><key>public.kern2.o</key><integer>-95</integer><key>S</key><integer>-25</integer></dict>
  <key>public.kern1.k</key><dict><key>public.kern2.o</key><integer>-25</integer></dict>
  <key>public.kern1.n</key><dict><key>public.kern2.v</key><integer>-15</integer></dict>
  <key>public.kern1.o</key><dict><key>public.kern2.v</key><integer>-15</integer></dict>
  <key>public.kern1.period</key><dict><key>space</key><integer>-15</integer></dict>
  <key>public.kern1.v</key><dict><key>public.kern2.o</key><integer>-15</integer><key>public.kern2.period</key><integer>-65</integer></dict>
  <key>r</key><dict><key>public.kern2.o</key><integer>-5</integer><key>public.kern2.period</key><integer>-70</integer><key>public.kern2.v</key><integer>15</integer></dict>
</dict>
</plist>
