// The algorithm from start to finish. Columns go by number here, and are named afterward.
import ./forbidden_links
import ./independence
import ./knowledge { Knowledge }
import ./masking { MaskedLink }
import ./orientation { Facts, Orientation }
import ./problems { Problem }
import ./searches { Search }
import ./skeleton { Pair }
import ./skipped_tests { SkippedTest }
import ./tables { Table }
import ./triples { Triple }

pub data Findings {
  search: Search,
  triples: List<Triple>,
  oriented: Orientation,
  masked: List<MaskedLink>,
  unexplained: List<Pair>,
  skipped: List<SkippedTest>,
  sparse: List<(Size, Pair)>,
}

pub fn find(table: Table, significance: F64, size_limit: Size, known: Knowledge) -> Findings
    fails Problem {
  proved require every (a, b) in known.forbidden { a < b < table.names.size }

  skipped_tests.check_pairs(table, known.forbidden, known.causes)
  max_set_size = min(size_limit, independence.largest_set(table))
  found = skeleton.find(table, significance, max_set_size, known.forbidden, known.causes)
  search = Search(table, significance, max_set_size, found)
  judged = triples.find(search)
  Findings {
    oriented: orientation.orient(search.found.links, judged, known.orderings, known.causes),
    masked: masking.find(search),
    unexplained: forbidden_links.unexplained(search),
    skipped: skipped_tests.find(search),
    sparse: triples.sparse(judged),
    triples: judged,
    search,
  }
}

pub spec fn Findings.facts(self, known: Knowledge) -> Facts {
  Facts {
    links: @search.found.links,
    triples: @triples,
    orderings: known.orderings,
    causes: known.causes,
  }
}

// Whether each link has a direction with a reason, and each arrow's premises are in force.
pub spec fn Findings.is_directed_by(self, known: Knowledge) -> Bool {
  directions = @oriented.directions
  directions.size == @search.found.links.size and every at, link in @search.found.links {
    orientation.fits(directions[at], link)
      and @facts(known).are_behind(directions[at])
      and if directions[at] is :arrow(arrow) {
        every step in arrow.premises { orientation.is_in_force(step, known.orderings, directions) }
      } else {
        true
      }
  }
}
