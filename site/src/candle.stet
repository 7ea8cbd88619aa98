// The scribe's candle, which lasts for exactly par. The tally says the same, so it's only for show.

pub view Candle(moves: Int, par: Int) {
  live left = F64(max(par - moves, 0)) / F64(max(par, 1))

  <div class="candle" class.out={moves > par} style.--left={@left} aria-hidden="true">
    <div class="flame"></div>
    <div class="wax"></div>
    <div class="dish"></div>
  </div>
}
