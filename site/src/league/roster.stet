// Who played in the league. The stars are written by hand, and the rest are drawn from a seed.
import random { Rng }

pub type Position = guard | wing | center

// What a star is known for. It lifts one part of his game, and further if he has it twice.
pub type Gift = scoring | rebounding | passing | blocking | stealing | shooting

pub data Profile {
  given_name: Text,
  surname: Text,
  club: Text,
  position: Position,
  debut: Int,
  seasons: Int,
  minutes_a_game: Int,
  gifts: List<Gift>,
}

const clubs: List<Text> = [
  "Pilots", "Foundrymen", "Comets", "Herons", "Millers", "Sentinels", "Bison", "Lamplighters",
  "Cannery", "Ospreys", "Drovers", "Monarchs", "Switchmen", "Admirals",
]

// The sizes of these two lists have no common factor, so stepping through both never repeats a
// full name.
const given_names = """
  Abe Alvin Andre Arlo Benny Calvin Cedric Clyde Curtis Dale Darnell Dennis Dexter Earl Eddie Elgin
  Felix Floyd Gene Glenn Gordon Harvey Hollis Ike Irving Jerome Joel Keith Lamar Leon Lionel Lowell
  Marcus Maurice Milo Nate Nolan Omar Percy Quentin Ray Reggie Roland Rufus Sam Sidney Terrence Tobias
  Vernon Victor Wade Wendell Xavier
  """

const surnames = """
  Abbott Acosta Ainsley Alder Amadi Archer Baptiste Barlow Beck Bellweather Birch Boone Bracken Burrell
  Calloway Cardenas Carver Chisholm Coates Corliss Crane Dabney Dalby Delgado Dorsey Dressler Dunmore
  Eastman Eberly Ellery Escobar Fairley Farrow Fenn Fontaine Galloway Garrity Gentry Goodloe Greer
  Hadley Halloran Harmon Hatch Holloway Ibarra Ingalls Jarrett Jessup Keane Kimball Kovac Lacey Larkin
  Lindqvist Loftus Mabry Maddox Marsh Medina Merritt Montague Nakamura Nesbitt Novak Oakes Odell Orsini
  Pace Pettiford Pike Prewitt Quill Radley Rainey Renfro Rourke Sadler Salazar Satterfield Sloat Spivey
  Stroud Sutter Talley Thorne Tillman Truitt Underhill Upshaw Varga Vickers Wadlow Whitlock Winslow
  Yancey Zeller
  """

fn star(
  name: Str,
  club: Str,
  position: Position,
  debut: Int,
  seasons: Int,
  minutes_a_game: Int,
  gifts: [Gift],
) -> Profile {
  (given_name, some(surname)) = name.cut(' ') else panic("a star has two names")
  Profile { given_name, surname, club, position, debut, seasons, minutes_a_game, gifts }
}

fn stars() -> List<Profile> {
  [
    star("Dutch Vandermeer", "Millers", :wing, 1951, 12, 39, [:scoring]),
    star("Solly Brandt", "Pilots", :center, 1952, 13, 40, [:rebounding]),
    star("Frankie Marchetti", "Cannery", :guard, 1954, 14, 38, [:passing]),
    star("Otis Pembrook", "Herons", :center, 1957, 14, 43, [:blocking, :rebounding]),
    star("Lucius Bell", "Monarchs", :wing, 1960, 15, 41, [:scoring]),
    star("Hank Sobczak", "Foundrymen", :center, 1966, 13, 36, [:blocking]),
    star("Cleon Tibbs", "Drovers", :guard, 1968, 13, 38, [:stealing, :passing]),
    star("Moses Okafor", "Sentinels", :center, 1970, 15, 39, [:blocking]),
    star("Royal Haskins", "Comets", :wing, 1975, 14, 38, [:scoring]),
    star("Augie Thibodeaux", "Bison", :center, 1977, 17, 36, [:rebounding, :scoring]),
    star("Isaiah Lark", "Lamplighters", :guard, 1980, 17, 37, [:passing, :stealing]),
    star("Anders Holm", "Ospreys", :center, 1984, 10, 19, [:blocking, :blocking]),
    star("Desmond Vale", "Admirals", :wing, 1985, 16, 39, [:scoring, :stealing]),
    star("Tommy Ruiz", "Switchmen", :guard, 1987, 15, 31, [:shooting]),
    star("Emeka Diallo", "Pilots", :center, 1990, 19, 33, [:blocking, :rebounding]),
    star("Marlon Suggs", "Millers", :wing, 1994, 12, 35, [:rebounding, :blocking]),
    star("Jalen Whitaker", "Herons", :guard, 1997, 15, 39, [:scoring, :stealing]),
    star("Nico Bertrand", "Monarchs", :guard, 2001, 18, 34, [:passing, :shooting]),
    star("Amos Kingsley", "Cannery", :wing, 2004, 20, 37, [:scoring, :passing]),
    star("Tomas Zukauskas", "Drovers", :center, 2007, 13, 29, [:blocking]),
    star("Devin Achebe", "Comets", :guard, 2011, 16, 35, [:shooting, :scoring]),
    star("Mateo Quiroga", "Foundrymen", :center, 2015, 12, 34, [:passing, :rebounding]),
    star("Kai Tuiasosopo", "Bison", :wing, 2018, 9, 35, [:shooting]),
    star("Idris Fall", "Lamplighters", :center, 2023, 4, 36, [:blocking, :scoring]),
  ]
}

const founders = 24
const rookies_a_year = 6

pub fn everyone(edit rng: Rng, first_year: Int, last_year: Int) -> List<Profile> {
  firsts = given_names.words().list()
  lasts = surnames.words().list()
  var profiles = stars()
  for number in 0..founders + rookies_a_year * (last_year - first_year + 1) {
    profiles.push(Profile {
      given_name: firsts[number * 17 % firsts.size],
      surname: lasts[number * 29 % lasts.size],
      club: clubs[number % clubs.size],
      position: Position.all[number % 3],
      debut: first_year + max(number - founders, 0) / rookies_a_year,
      seasons: rng.between(2, 15),
      minutes_a_game: rng.between(15, 36),
      gifts: [],
    })
  }

  profiles
}
