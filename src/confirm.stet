// Turns inspections into findings, by reading the heights again to check all that's to be listed.
import cores
import ./evidence { Mismatch, has_route }
import ./findings { Finding, Findings }
import ./inspection { Inspection }
import ./layer
import ./level { Level }
import ./measure { Walk }
import ./terrain { Terrain }

// Each trap and perch that's listed has a route from a start, and each place that needs a leap has
// one from its first cell to a start. The character can follow them in this level.
pub spec fn have_routes(place: Level, inspections: [Inspection], results: [Findings]) -> Bool {
  results.size == inspections.size and every i, found in results {
    every listing in found.hazards {
      every finding in listing.largest { has_route(inspections[i], place, listing.kind, finding) }
    }
  }
}

// Like `once`, but it only fails with a Mismatch if that's a bug of ours.
//
// A file can change and keep its size and time. So after a mismatch, this does all the work again,
// and only blames the files if they then give another answer.
pub fn with_retry(
  site: Terrain,
  inspections: [Inspection],
  inspect_again: fn() -> List<Inspection> fails layer.Error,
) -> List<Findings> {
  claim every place: Level {
    if succeeds and site.holds(place) { have_routes(place, inspections, result) }
  } except [inspect_again]

  once(site, inspections) catch Mismatch(first) {
    site.check_unchanged()
    if inspect_again() != inspections or not has_mismatch(site, inspections) {
      site.refuse_if_rereadable()
    }

    fail first
  }
}

fn has_mismatch(site: Terrain, inspections: [Inspection]) -> Bool {
  _ = once(site, inspections) catch Mismatch(_) { return true }
  false
}

const largest_batch = 512

// Returns how many hazards have their trails measured at once.
fn batch_size(inspections: [Inspection]) -> Int {
  claim result >= 1

  lengths = inspections.flat_map(each => each.subjects.map(subject => subject.trail.cell_count()))
  (measure.most_cells / (lengths.max() else 1)).clamp(1, largest_batch)
}

pub fn once(site: Terrain, inspections: [Inspection]) -> List<Findings> {
  claim never uses files except [files.read]
  claim every place: Level {
    if succeeds and site.holds(place) { have_routes(place, inspections, result) }
  }

  var results = inspections.map(inspection => inspection.summary()), places = List<(Size, Size)>()
  for i, inspection in inspections {
    for k in 0..inspection.subjects.size { places.push((i, k)) }
  }

  for batch in places.chunks(batch_size(inspections)) {
    invariant results.all(found => found.lists_each_kind())

    for n, finding in check_batch(site, inspections, batch) {
      invariant results.all(found => found.lists_each_kind())
      invariant every place: Level {
        if site.holds(place) { have_routes(place, inspections, results) }
      }

      (i, k) = batch[n]
      results[i].hazards[Int(inspections[i].subjects[k].kind)].largest.push(finding)
    }
  }

  results
}

// Each item of `batch` is the number of an inspection, and that of one of its subjects.
fn check_batch(site: Terrain, inspections: [Inspection], batch: [(Size, Size)]) -> List<Finding> {
  require every (i, k) in batch { i < inspections.size and k < inspections[i].subjects.size }
  claim if succeeds { result.size == batch.size }
  claim every place: Level {
    if succeeds and site.holds(place) {
      every n, (i, k) in batch {
        has_route(inspections[i], place, inspections[i].subjects[k].kind, result[n])
      }
    }
  }

  gaps = measure.gaps_along(site, batch.map(((i, k)) => {
    Walk { trail: inspections[i].subjects[k].trail, width: inspections[i].who.width }
  }))

  prove every place: Level {
    if site.holds(place) {
      every n, (i, k) in batch {
        measure.are_gaps_of(
          place,
          inspections[i].subjects[k].trail,
          inspections[i].who.width,
          gaps[n],
        )
      }
    }
  }

  cores.map(List.filled_by(batch.size, n => n), n => {
    (i, k) = batch[n]
    evidence.check(inspections[i], site, inspections[i].subjects[k], gaps[n])
  })
}
