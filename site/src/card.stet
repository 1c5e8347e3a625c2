// The card about the person who's being followed.
import icons { Icon }
import ./stage

pub view Card() {
  portrait = stage.portrait else return

  <aside class="panel portrait" aria-label="The person you're following">
    <h2>"To the {portrait.goal.title}"</h2>
    <button class="ghost icon small" aria-label="Stop following" on.click={stage.stop_following()}>
      <Icon name={icons.x}/>
    </button>
    <p>{portrait.doing.words}</p>
    <dl>
      <dt>"Deadline"</dt>
      <dd>{portrait.deadline()}</dd>
      <dt>"Minds rain"</dt>
      <dd><meter aria-label="Minds rain" value={F64(portrait.dislike)}></meter></dd>
      <dt>"Soaked"</dt>
      <dd><meter aria-label="Soaked" value={F64(portrait.soaking)}></meter></dd>
    </dl>
  </aside>
}
