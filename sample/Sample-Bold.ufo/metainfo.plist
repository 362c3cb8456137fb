<?xml version="1.0" encoding="UTF-8"?>
<plist version="1.0">
<dict>
  <key>formatVersion</key><integer>3</integer>
</dict>
</plist>
