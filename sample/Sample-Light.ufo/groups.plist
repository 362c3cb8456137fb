<?xml version="1.0" encoding="UTF-8"?>
<plist version="1.0">
<dict>
  <key>public.kern1.A</key><array><string>A</string><string>Aacute</string><string>Adieresis</string></array>
  <key>public.kern1.E</key><array><string>E</string><string>Eacute</string></array>
  <key>public.kern1.H</key><array><string>H</string><string>I</string><string>M</string><string>N</string></array>
  <key>public.kern1.K</key><array><string>K</string><string>X</string></array>
  <key>public.kern1.O</key><array><string>D</string><string>O</string><string>Odieresis</string><string>Q</string></array>
  <key>public.kern1.T</key><array><string>T</string><string>Tcaron</string></array>
  <key>public.kern1.U</key><array><string>J</string><string>U</string></array>
  <key>public.kern1.V</key><array><string>V</string><string>W</string></array>
  <key>public.kern1.Y</key><array><string>Y</string><string>Yacute</string></array>
  <key>public.kern1.n</key><array><string>a</string><string>aacute</string><string>adieresis</string><string>h</string><string>m</string><string>n</string></array>
  <key>public.kern1.i</key><array><string>d</string><string>i</string><string>l</string><string>u</string></array>
  <key>public.kern1.o</key><array><string>b</string><string>e</string><string>eacute</string><string>o</string><string>odieresis</string><string>p</string></array>
  <key>public.kern1.k</key><array><string>k</string><string>x</string></array>
  <key>public.kern1.v</key><array><string>v</string><string>w</string><string>y</string></array>
  <key>public.kern1.period</key><array><string>comma</string><string>period</string></array>
  <key>public.kern2.A</key><array><string>A</string><string>Aacute</string><string>Adieresis</string></array>
  <key>public.kern2.H</key><array><string>B</string><string>D</string><string>E</string><string>Eacute</string><string>F</string><string>H</string><string>I</string><string>K</string><string>L</string><string>M</string><string>N</string><string>P</string><string>R</string></array>
  <key>public.kern2.O</key><array><string>C</string><string>G</string><string>O</string><string>Odieresis</string><string>Q</string></array>
  <key>public.kern2.T</key><array><string>T</string><string>Tcaron</string></array>
  <key>public.kern2.V</key><array><string>V</string><string>W</string></array>
  <key>public.kern2.Y</key><array><string>Y</string><string>Yacute</string></array>
  <key>public.kern2.a</key><array><string>a</string><string>aacute</string><string>adieresis</string></array>
  <key>public.kern2.n</key><array><string>m</string><string>n</string><string>p</string><string>r</string></array>
  <key>public.kern2.o</key><array><string>c</string><string>d</string><string>e</string><string>eacute</string><string>g</string><string>o</string><string>odieresis</string><string>q</string></array>
  <key>public.kern2.v</key><array><string>v</string><string>w</string><string>y</string></array>
  <key>public.kern2.period</key><array><string>comma</string><string>period</string></array>
</dict>
</plist>
