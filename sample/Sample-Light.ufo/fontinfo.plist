<?xml version="1.0" encoding="UTF-8"?>
<plist version="1.0">
<dict>
  <key>styleName</key><string>Light</string>
  <key>openTypeOS2WeightClass</key><integer>300</integer>
</dict>
</plist>
