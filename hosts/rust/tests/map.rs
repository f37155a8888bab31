//! Reads the colours back from a drawn map.

mod common;

use common::Dice;
use drill_ring::{bill, map::Map, sample};
use stet_fieldbill::{Field, Job, Money, Point, ReturnRules};

type Ring = Vec<(f64, f64)>;

/// The filled paths of a job's map, in the order in which they're painted, and its numbers.
struct Picture {
    paths: Vec<(String, Vec<Ring>)>,
    numbers: Vec<(usize, f64, f64)>,
    north_west: Point,
    scale: f64,
}

impl Picture {
    fn of(job: &Job) -> Self {
        let svg = Map::new(job, &bill(job).unwrap()).unwrap().to_string();
        let paths = svg.lines().filter(|line| line.starts_with("<path")).filter_map(|line| {
            let fill = attribute(line, "fill").filter(|&fill| fill != "none")?;
            Some((fill.into(), attribute(line, "d")?.split_terminator('Z').map(ring).collect()))
        });
        let numbers = svg.lines().filter_map(|line| line.strip_suffix("</text>")).map(|line| {
            let [x, y] = ["x", "y"].map(|name| attribute(line, name).unwrap().parse().unwrap());
            (line.split_once('>').unwrap().1.parse().unwrap(), x, y)
        });

        // The map is 1000 wide, and has a margin of 15 metres.
        let corners = || job.fields.iter().flat_map(|field| &field.boundary);
        let west = corners().map(|corner| corner.x).min().unwrap() - 15_000;
        let east = corners().map(|corner| corner.x).max().unwrap() + 15_000;
        let north = corners().map(|corner| corner.y).max().unwrap() + 15_000;
        Picture {
            paths: paths.collect(),
            numbers: numbers.collect(),
            north_west: Point { x: west, y: north },
            scale: 1000.0 / (east - west) as f64,
        }
    }

    fn colour_at(&self, point: Point) -> &str {
        let x = (point.x - self.north_west.x) as f64 * self.scale;
        let y = (self.north_west.y - point.y) as f64 * self.scale;
        let is_filled = |rings: &[Ring]| rings.iter().map(|r| winding(r, x, y)).sum::<i32>() != 0;
        self.paths.iter().rfind(|(_, rings)| is_filled(rings)).map_or("white", |(fill, _)| fill)
    }

    /// How many of the square metres up to 30 east and 30 north have a colour.
    fn count(&self, colour: &str) -> i64 {
        let centre = |at: i32| sample::at(f64::from(at % 30) + 0.5, f64::from(at / 30) + 0.5);
        (0..900).filter(|&at| self.colour_at(centre(at)) == colour).count() as i64
    }

    /// Each number, with the row and the column of the cell that it's centred on.
    fn numbered_cells(&self, cell_size: i64) -> Vec<(usize, i64, i64)> {
        let index = |edge: i64, offset: f64| (edge + (offset / self.scale) as i64) / cell_size;
        let Point { x: west, y: north } = self.north_west;
        self.numbers
            .iter()
            .map(|&(number, x, y)| (number, index(north, -y), index(west, x)))
            .collect()
    }
}

fn attribute<'a>(line: &'a str, name: &str) -> Option<&'a str> {
    line.split_once(&format!(" {name}=\""))?.1.split('"').next()
}

fn ring(path: &str) -> Ring {
    let pairs = path.trim_start_matches('M').split(" L").map(|pair| pair.split_once(',').unwrap());
    pairs.map(|(x, y)| (x.parse().unwrap(), y.parse().unwrap())).collect()
}

/// How many times a ring goes round a point. SVG fills a path wherever their sum isn't zero.
fn winding(ring: &Ring, x: f64, y: f64) -> i32 {
    let sides = ring.iter().zip(ring.iter().cycle().skip(1));
    sides
        .filter(|(a, b)| (a.1 <= y) != (b.1 <= y))
        .filter(|(a, b)| a.0 + (y - a.1) / (b.1 - a.1) * (b.0 - a.0) < x)
        .map(|(a, b)| if a.1 < b.1 { 1 } else { -1 })
        .sum()
}

fn square(low: f64, high: f64) -> Vec<Point> {
    sample::ring(&[(low, low), (high, low), (high, high), (low, high)])
}

fn field(boundary: Vec<Point>, holes: Vec<Vec<Point>>) -> Field {
    Field { name: "Mill Meadow".into(), member: "Ann".into(), boundary, holes }
}

/// One pass works all the ground from 0 to 30 metres east, and from 0 to 20 north.
fn job_in(fields: Vec<Field>) -> Job {
    let mut tractor = sample::Tractor::new(0.0, 10.0);
    tractor.drill((0.0, 10.0), (30.0, 10.0));
    Job {
        cell_size: 1000,
        ..Job::with_defaults(fields, 20_000, tractor.track, Money::from_units(4500))
    }
}

#[test]
fn a_field_in_anothers_hole_is_drawn_as_worked() {
    let island = field(square(10.0, 20.0), vec![]);
    let around = field(square(0.0, 30.0), vec![square(10.0, 20.0)]);
    let picture = Picture::of(&job_in(vec![island, around]));
    assert_eq!(picture.colour_at(sample::at(15.5, 15.5)), "darkseagreen");
}

#[test]
fn shared_cells_are_drawn_like_a_hole() {
    let picture = Picture::of(&job_in(vec![
        field(square(0.0, 21.0), vec![]),
        field(square(19.0, 30.0), vec![]),
    ]));
    let colours = [18.5, 19.5, 20.5, 21.5].map(|at| picture.colour_at(sample::at(at, at)));
    assert_eq!(colours, ["darkseagreen", "white", "white", "tomato"]);
}

fn random_jobs() -> Vec<Job> {
    let mut dice = Dice::new();
    let mut metres = || f64::from(dice.below(30_000)) / 1000.0;

    // Such rings often cross themselves, and a hole may well lie over the other field.
    let mut ring = |corners| (0..corners).map(|_| sample::at(metres(), metres())).collect();
    (0..400)
        .map(|_| job_in(vec![field(ring(6), vec![ring(4)]), field(ring(3), vec![ring(3)])]))
        .collect()
}

#[test]
fn the_map_shows_as_many_worked_and_missed_cells_as_the_bill() {
    let jobs = random_jobs().into_iter();
    let mut checked = 0;
    for (job, billed) in jobs.filter_map(|job| bill(&job).ok().map(|billed| (job, billed))) {
        let picture = Picture::of(&job);
        let cells = || billed.fields.iter().map(|field| &field.cells);
        assert_eq!(
            picture.count("darkseagreen"),
            cells().map(|cells| cells.worked).sum(),
            "{job:?}"
        );
        assert_eq!(picture.count("tomato"), cells().map(|cells| cells.missed).sum(), "{job:?}");
        assert_eq!((picture.count("gold"), picture.numbers.len()), (0, 0), "{job:?}");
        checked += 1;
    }

    assert!(checked > 50, "the fields of only {checked} jobs were accepted");
}

#[test]
fn strips_are_gold_and_have_their_numbers_on_them_and_scraps_stay_red() {
    let mut checked = 0;
    for mut job in random_jobs() {
        job.return_list = Some(ReturnRules { least_width: 2000, least_area: 5 });
        let Ok(billed) = bill(&job) else { continue };
        let lists = || billed.fields.iter().map(|field| field.return_list.as_ref().unwrap());
        let strips: Vec<_> = lists().flat_map(|list| list.strips.iter().enumerate()).collect();

        let picture = Picture::of(&job);
        let in_strips = strips.iter().map(|(_, strip)| strip.ground.cells).sum();
        assert_eq!(picture.count("gold"), in_strips, "{job:?}");
        assert_eq!(picture.count("tomato"), lists().map(|list| list.scraps).sum(), "{job:?}");

        let numbered = picture.numbered_cells(job.cell_size);
        assert_eq!(numbered.len(), strips.len());
        for ((number, row, column), (index, strip)) in numbered.into_iter().zip(strips) {
            assert_eq!(number, index + 1);
            let mut spans = strip.ground.spans.iter();
            assert!(spans.any(|span| span.row == row && (span.from..span.to).contains(&column)));
            checked += 1;
        }
    }

    assert!(checked > 50, "there were only {checked} strips");
}
