import ./helpers { sheet, today, xxh }

// Whether a copy from this source shows that card A's listing is short. A digest of 9 is no file's.
fn is_omitted(source: Str, digest: Int) -> Bool {
  listing = ["A,m/clip/C1.mp4,5,{xxh(1)}", "A,lock,0,{xxh(4)}", "B,m/clip/C2.mp4,5,{xxh(2)}"]
  row = "V,x,{if digest == 4 { 0 } else { 5 }},{xxh(digest)},,{source}"
  omitted = find_omissions(
    cards.read_listings([sheet(["card,path,size,checksum"] + listing)]),
    backups.read_manifests([sheet(["volume,path,size,checksum,status,source", row])], today()),
  )

  omitted.any(omission => omission.card == "a")
}

test is_omitted {
  "A/m/clip/C2.mp4", 9          => true
  "/Volumes/a/m/clip/C2.mp4", 2 => true
  "A/m/clip/C3.mp4", 4          => true
  "A/m/proxy/C1.mp4", 9         => true
  "A/m/clip/C1.mp4", 9          => false
  "A/clip/C1.mp4", 9            => false
  "A/private/m/clip/C1.mp4", 9  => false
  "A/take 1.mp4", 1             => false
  "/Volumes/RAID/A/log.pdf", 9  => false
  "B/m/clip/C3.mp4", 9          => false
  "A", 9                        => false
}
