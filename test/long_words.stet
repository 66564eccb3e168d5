// Times the shipping of lines whose long words are nearly all alike, as the files in one folder
// are.
import random
import ./driver { merge_all, random_letters, ship_within, start_in, stop }

const folder = "/srv/storage/production/customer-uploads/documents/invoices/archive/"

// No two of these lines share a template, until they're merged.
fn check_files(data: Setting, before: Str, after: Str) {
  var rng = random.new(1)
  server = start_in(data)
  texts = List.filled_by(23_000, _ => "deleted {before}{random_letters(edit rng, 8)}{after}")
  templates = ship_within(10s, texts[..22_000])
  if Set.of(templates).size != Set.of(texts[..22_000]).size { panic("files shared a template") }

  if merge_all(2, 1) != "deleted <*>" { panic("the merge made another pattern") }
  if ship_within(2s, texts[22_000..]).any(id => id != 1) { panic("a line missed the merged one") }
  stop(server)
}

fn main() {
  check_files("deep", folder, ".pdf")
  check_files("deeper", "{folder.repeat(8).first_bytes(499)}/", ".pdf")
  check_files(
    "middle",
    folder,
    "/original/scanned-copy-for-the-accounts-department/first-page/large.pdf",
  )
}
