import ./geometry { Area }

// Each person sees one band of the door, from `top` to `bottom`. They come to it in this order.
pub table Reader | title: Str | is_child: Bool | top: Int | bottom: Int {
  dad            | "Dad"      | false          | 0        | 260
  mom            | "Mom"      | false          | 170      | 440
  josie          | "Josie"    | true           | 350      | 620
  pip            | "Pip"      | true           | 530      | 780
}

// Writing that's only partly in view doesn't count.
pub fn Reader.has_in_view(self, writing: Area) -> Bool {
  @top <= writing.top and writing.bottom <= @bottom
}
