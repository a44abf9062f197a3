// Shows for the tests of several modules.
import ./show_reader
import ./shows { Show }

// The top of a show file, in 16 lines. A moment has three samples.
pub const heading = """
  title "Test"
  rate 300
  channels 1
  room -40
  limit loudness -12
  limit sound-jump 15
  limit brightness 800
  limit light-jump 50
  allow sound-cut 9
  allow sound-fade 2
  allow light-cut 40
  allow light-fade 2
  lamp wash 600
  lamp spot 1000
  lamp aisle 100 preset 20 safety
  # The running order\n
  """

pub fn show_of(running_order: Str) -> Show { show_reader.parse(heading + running_order) }
