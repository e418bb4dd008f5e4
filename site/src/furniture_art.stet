// Drawings of furniture. A long block looks like a sofa, and any other like a table.
import ./room { Block }

pub view Furniture(block: Block) {
  (long, short) = (max(block.width(), block.depth()), min(block.width(), block.depth()))

  // A sofa is drawn lying along the x axis, so an upright one has its axes swapped.
  axes = if block.width() >= block.depth() { "1 0 0 1" } else { "0 1 1 0" }

  <g class="furniture" transform="matrix({axes} {block.left} {block.top})">
    if short >= 200.0 and long >= 1.6 * short {
      <Sofa length={long} depth={short}/>
    } else {
      <rect class="table" width={long} height={short} rx="22"/>
      <rect
        class="inlay"
        x={short * 0.12}
        y={short * 0.12}
        width={long - short * 0.24}
        height={short * 0.76}
        rx="10"
      />
    }
  </g>
}

view Sofa(length: F64, depth: F64) {
  arm = depth * 0.22
  seats = (length / depth * 0.9).floor().to_int_clamped(2, 6)
  seat = (length - 2.0 * arm) / F64(seats)

  <rect class="frame" width={length} height={depth} rx="36"/>
  for i in 0..seats {
    <rect
      class="cushion"
      x={arm + seat * F64(i) + 4.0}
      y={arm}
      width={seat - 8.0}
      height={depth - arm - 6.0}
      rx="24"
    />
  }
}
