// The latest stories from the gazette.
import ../session
import ./emblem { Emblem }

pub view News() {
  <section class="panel news">
    <h2>"The Gazette"</h2>
    <ol role="log" aria-label="News" tabindex="0">
      if session.game.gazette.stories.is_empty() {
        <li class="muted">"Nothing has happened here yet."</li>
      }
      for story in session.game.gazette.stories {
        <li class="topic-{story.topic.name}">
          <Emblem trade={story.trade}/>
          <span>{story.text}</span>
          <small>"Day {story.day.with_commas()}"</small>
        </li>
      }
    </ol>
  </section>
}
