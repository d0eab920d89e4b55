import ./help { HowToPlay }

pub view Goal() {
  <section class="panel goal">
    <h2>"The goal"</h2>
    <p>
      "Get all eight stands onto one note. Fans only follow a pitch that's close to theirs, so meet them on their color and glide. "
      <HowToPlay/>
    </p>
  </section>
}
