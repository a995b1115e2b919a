import icons { Icon }
import ./remarks { remarks }
import ./test_beam { test_beam }

pub view Notebook(trial: test_beam) {
  <section class="panel notebook" aria-labelledby="notebook-title">
    <h2 id="notebook-title" class="eyebrow">"What the beam shows"</h2>
    <ul>
      for at, remark in remarks(trial.sail, trial.sunlight) key at {
        <li class="about-{remark.topic.name}">
          match remark.topic {
            :heat => <Icon name={icons.flame}/>
            :shade => <Icon name={icons.moon}/>
            :glare => <Icon name={icons.sparkles}/>
            :balance => <Icon name={icons.scale}/>
            :calm => <Icon name={icons.sailboat}/>
          }
          <span>{remark.text}</span>
        </li>
      }
    </ul>
  </section>
}
