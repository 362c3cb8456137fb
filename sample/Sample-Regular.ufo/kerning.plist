<?xml version="1.0" encoding="UTF-8"?>
<plist version="1.0">
<dict>
  <key>F</key><dict><key>public.kern2.A</key><integer>-50</integer></dict>
  <key>L</key><dict><key>public.kern2.T</key><integer>-90</integer><key>public.kern2.V</key><integer>-80</integer><key>public.kern2.A</key><integer>5</integer></dict>
  <key>P</key><dict><key>public.kern2.A</key><integer>-55</integer><key>public.kern2.period</key><integer>-115</integer></dict>
  <key>T</key><dict><key>public.kern2.o</key><integer>-95</integer><key>odieresis</key><integer>-45</integer><key>r</key><integer>-60</integer></dict>
  <key>W</key><dict><key>public.kern2.A</key><integer>-50</integer></dict>
  <key>f</key><dict><key>i</key><integer>0</integer><key>t</key><integer>10</integer></dict>
  <key>public.kern1.A</key><dict><key>public.kern2.O</key><integer>-25</integer><key>public.kern2.T</key><integer>-75</integer><key>public.kern2.V</key><integer>-70</integer><key>W</key><integer>-50</integer><key>public.kern2.Y</key><integer>-85</integer><key>public.kern2.v</key><integer>-35</integer></dict>
  <key>public.kern1.K</key><dict><key>public.kern2.O</key><integer>-30</integer></dict>
  <key>public.kern1.O</key><dict><key>public.kern2.A</key><integer>-25</integer><key>public.kern2.V</key><integer>-20</integer><key>Z</key><integer>-10</integer></dict>
  <key>public.kern1.T</key><dict><key>public.kern2.A</key><integer>-75</integer><key>public.kern2.a</key><integer>-80</integer><key>public.kern2.n</key><integer>-60</integer><key>public.kern2.o</key><integer>-90</integer><key>public.kern2.period</key><integer>-95</integer><key>public.kern2.v</key><integer>-50</integer><key>adieresis</key><integer>-40</integer><key>odieresis</key><integer>-50</integer><key>s</key><integer>-70</integer><key>z</key><integer>-50</integer></dict>
  <key>public.kern1.V</key><dict><key>public.kern2.A</key><integer>-70</integer><key>public.kern2.a</key><integer>-45</integer><key>public.kern2.o</key><integer>-45</integer><key>public.kern2.period</key><integer>-90</integer></dict>
  <key>public.kern1.Y</key><dict><key>public.kern2.A</key><integer>-85</integer><key>public.kern2.a</key><integer>-75</integer><key>public.kern2.o</key><integer>-85</integer><key>S</key><integer>-20</integer></dict>
  <key>public.kern1.k</key><dict><key>public.kern2.o</key><integer>-15</integer></dict>
  <key>public.kern1.n</key><dict><key>public.kern2.v</key><integer>-10</integer></dict>
  <key>public.kern1.o</key><dict><key>public.kern2.v</key><integer>-10</integer></dict>
  <key>public.kern1.period</key><dict><key>space</key><integer>-20</integer></dict>
  <key>public.kern1.v</key><dict><key>public.kern2.o</key><integer>-10</integer><key>public.kern2.period</key><integer>-60</integer></dict>
  <key>r</key><dict><key>public.kern2.o</key><integer>-10</integer><key>public.kern2.period</key><integer>-65</integer><key>public.kern2.v</key><integer>0</integer></dict>
</dict>
</plist>
