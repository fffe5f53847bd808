// What identifies a ship. A form shows the message that follows each `where`.

pub type ShipName = Text
  where not it.is_blank() and it.char_count() <= 60, "Enter a name of up to 60 characters."

// A ship keeps this number for life, through changes of name, owner and flag.
pub type Imo = Text where is_imo(it), "That isn't a valid IMO number. Check its seven digits."

pub type Remark = Text where it.char_count() <= 100, "Keep this to 100 characters."
pub type Year = Int where 1900 <= it <= 2200, "Enter a year of four digits."
pub type Meters = Decimal(1) where 1 <= it <= 500, "Enter 1 to 500 meters."

pub table Kind  | label: Str {
  general_cargo | "General cargo"
  bulk_carrier  | "Bulk carrier"
  tanker        | "Tanker"
  container     | "Container ship"
  roro          | "Ro-ro"
  passenger     | "Passenger ship"
  other         | "Other"
}

// The Finnish-Swedish ice classes, strongest first.
pub table IceClass | label: Str {
  ia_super         | "IA Super"
  ia               | "IA"
  ib               | "IB"
  ic               | "IC"
  ii               | "II"
  iii              | "III"
}

pub data Particulars {
  name: ShipName,
  imo: Imo,
  kind: Kind = :general_cargo,
  ice_class: IceClass? = none,
  call_sign: Remark = "",
  flag: Remark = "",
  former_names: Remark = "",
  built: Year? = none,
  length: Meters? = none,
  beam: Meters? = none,
}

// The seventh digit is the last digit of the sum of the first six, weighted 7 down to 2.
fn is_imo(text: Str) -> Bool {
  if text.size != 7 or not text.bytes.all(byte => byte.is_digit()) { return false }
  var sum = 0
  for at in 0..6 { sum += (Int(text[at]) - '0') * (7 - at) }
  sum % 10 == Int(text[6]) - '0'
}

expect is_imo("9074729")
expect not is_imo(each("9074728", "9047729", "907472", "90747290", "907472x", ""))
