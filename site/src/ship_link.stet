// A ship as a table names her.
import ../../share/particulars { Particulars }

// Two ships may have one name, so this has her number too.
pub view ShipLink(id: Str, particulars: Particulars, ...a) {
  <div>
    <a href="/ships/{id}" ...><strong>{particulars.name}</strong></a>
    <small>
      "IMO {particulars.imo}"
      if not particulars.former_names.is_blank() { " · ex {particulars.former_names}" }
    </small>
  </div>
}
