import bitprofile { Layout, Monitor, Profile }

// Your frames would come from a file or a serial port.
fn frame_at(n: Int) -> List<u8> {
  [0xa5, u8.wrap(n), if n % 50 < 20 { 0x01 } else { 0x80 }]
}

fn main() {
  var profile = Profile.new(3)
  for n in 0..1000 { profile.add(frame_at(n)) }

  layout = Layout.propose(profile)
  Console.print("{layout}")

  var monitor = Monitor.new(layout)
  for n in [1000, 1001, 1005] {
    for pattern in monitor.check(frame_at(n)) { Console.print("frame {n} breaks: {pattern}") }
  }
}
