// A hire is one engine's agreement for one season, so those two ids name it.
pub data HireId { season_id: Text, engine_id: Text }

pub fn HireId.address(self) -> Href { "/hires/{@season_id}/{@engine_id}" }
