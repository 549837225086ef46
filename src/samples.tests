// Museums that several modules' tests share.
import ./museum { Museum }

pub const harbor_json: [u8] = embed "../examples/harbor.json"

pub fn harbor() -> Frozen<Museum> { Frozen.of(museum.parse(harbor_json)) }
