<?xml version="1.0" encoding="UTF-8"?>
<hashlist version="1.1">
  <hash>
    <file>CLIPS/A001C001.mov</file>
    <size>8412330112</size>
    <md5>9db0fc9f30f5ee70041a7538809e2858</md5>
    <xxhash64be>fdd58a054451f37e</xxhash64be>
    <hashdate>2026-05-04T08:00:00Z</hashdate>
  </hash>
</hashlist>
