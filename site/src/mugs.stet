pub view Mugs(count: Int) {
  <span class="mugs" role="img" aria-label="{count} of 3 mugs">
    for place in 1..=3 { <img src="/mug.svg" alt="" class.missing={place > count}/> }
  </span>
}
