const inside_height = 50

// A jar of `size` ml, filled as far as `holds`. A full one gets a lid and a cloth.
pub view JarPicture(size: Int, holds: Int = 0, is_full: Bool = false) {
  // A jar that holds eight times as much is only twice as wide.
  live width = F64(size).cbrt() * 0.5
  live depth = (inside_height * holds).ceil_div(size)
  live state = if is_full { "full" } else if holds > 0 { "with {holds} ml in it" } else { "empty" }

  <svg
    class="drawing jar"
    viewBox="0 0 60 80"
    style.width="{@width.round_to(2)}em"
    role="img"
    aria-label="{size} ml jar, {@state}"
  >
    <rect class="glass" x="5" y="16" width="50" height="62" rx="11"/>
    <rect class="jam" x="8" y={75 - @depth} width="44" height={@depth} rx="8"/>
    <path d="M13 28 V35" stroke="#fff9" stroke-width="3"/>
    <rect x="12" y="41" width="36" height="18" rx="4" fill="#fff6e3"/>
    <text x="30" y="55">"{size}"</text>
    if is_full {
      <path
        class="enamel"
        d="M12 4 H48 Q52 4 52 12 L57 22 L47 20 L39 24 L30 20 L21 24 L13 20 L3 22 L8 12 Q8 4 12 4Z"
      />
      <path d="M11 13 H49" stroke="#fff" stroke-width="2" stroke-dasharray="3 4"/>
    } else {
      <rect class="glass" x="11" y="9" width="38" height="7" rx="3"/>
    }
  </svg>
}

pub view Dish() {
  <svg class="drawing jar" viewBox="0 0 60 32" style.width="3em" role="img" aria-label="A dish">
    <path class="jam" d="M9 13 Q30 -6 51 13Z"/>
    <path class="china" d="M3 12 H57 Q54 27 40 30 H20 Q6 27 3 12Z"/>
  </svg>
}
