<?xml version="1.0" encoding="UTF-8"?>
<hashlist version="2.0" xmlns="urn:ASC:MHL:v2.0">
  <hashes>
    <hash>
      <path size="8412330112">CLIPS/A001C001.mov</path>
      <xxh64 action="verified" hashdate="2026-05-04T10:00:00+00:00">fdd58a054451f37e</xxh64>
    </hash>
  </hashes>
</hashlist>
