// Reads a site's folder, which holds its catalog and its exports. No other module uses files.
import io
import ./catalog { Listing }
import ./export
import ./growth { Months, Outgrown }
import ./records { Records }
import ./study { Miscount, Study }

pub data BadInput { message: Text }

// This holds a mistake back, for when another may have to be reported ahead of it.
pub type Checked<T> = valid(T) | invalid(BadInput)

pub fn Checked.into_value(take self) -> T {
  claim if succeeds { old self is :valid(value) and identical(result, value) }

  match take self {
    :valid(value) => value
    :invalid(mistake) => fail mistake
  }
}

pub fn read_catalog(dir: Path) -> List<Listing> {
  text = io.read_text("{dir}/catalog.csv") catch e { fail BadInput { message: e.unquoted() } }
  catalog.parse(text) catch e { fail BadInput { message: "catalog.csv: {e}" } }
}

fn export_path(dir: Path, name: Str) -> Path { "{dir}/records/{name}.csv" }

fn bad_export(name: Str, problem: Str) -> BadInput {
  BadInput { message: "records/{name}.csv: {problem}" }
}

// An export that can't be looked at is refused when it's read.
pub fn export_size(dir: Path, name: Str) -> Int {
  stat = io.stat(export_path(dir, name)) catch _ { return 0 }
  stat?.size else 0
}

// Reads an export a piece at a time. A mistake in it is returned, since a change may be its cause.
fn contents_of(file: io.File, name: Str) -> Checked<Records> fails io.Error {
  size = file.size()
  :valid(export.read_from(size, (at, edit into) => {
    filled = file.read_at(at, edit into)
    if at + filled > size { fail file.error(:changed) }  // Its writer may never stop.
    filled
  })) catch e {
    match e {
      io.Error(failure) => fail failure
      export.NotUtf8(_) => :invalid(BadInput { message: file.error(:not_utf8).unquoted() })
      else => :invalid(bad_export(name, "{e}"))
    }
  }
}

fn read_records(dir: Path, name: Str) -> Records {
  // The export was watched for a change, and none was seen.
  claim if succeeds {
    io.File.fail_if_changed returned _ and io.File.fail_if_changed never failed
  }

  contents = {
    file = io.open(export_path(dir, name))
    file.fail_if_changed(() => contents_of(file, name))
  } catch e {
    if e.reason is not :changed { fail BadInput { message: e.unquoted() } }
    fail bad_export(name, "it changed while it was being read")
  }

  contents.into_value()
}

pub fn read_study(dir: Path, listing: Listing, months: Months) -> Study {
  claim if succeeds { is_study_of(result, listing) }

  source = read_records(dir, listing.name)
  Study.new(listing, source, months) catch e {
    match e {
      Miscount(miscount) => fail bad_export(listing.name, "{miscount}")
      Outgrown(outgrown) => fail BadInput { message: "{listing.name}: {outgrown}" }
    }
  }
}

pub spec fn is_study_of(file: Study, listing: Listing) -> Bool {
  file.name == listing.name
    and file.present == listing.layout()
    and file.rules == listing.rules()
    and listing.allows(file.records.items().size)
}

pub fn read_named_study(dir: Path, name: Str, months: Months) -> Study {
  claim if succeeds {
    result.name == name and any read_catalog(_) returned listings {
      any listing in listings { is_study_of(result, listing) }
    }
  }

  listings = read_catalog(dir)
  listing = listings.first_where(listing => listing.name == name)
    else fail BadInput { message: "catalog.csv doesn't list \"{name}\"" }
  read_study(dir, listing, months)
}
