<?xml version="1.0" encoding="UTF-8"?>
<plist version="1.0">
<dict>
  <key>styleName</key><string>Bold</string>
  <key>openTypeOS2WeightClass</key><integer>700</integer>
</dict>
</plist>
