// Today's diary, with the latest entry first.
import ../art/hen { Portrait }
import ../play
import ../words

pub view Journal() {
  live entries = play.current.diary

  if @entries.is_empty() { <p class="muted">"Nothing has happened yet today."</p> }
  <ol class="journal">
    for index in reverse 0..@entries.size {
      entry = @entries.get(index) else continue
      <li class.squabble={entry.happening.is_squabble()}>
        <Portrait hen={entry.happening.subject()}/>
        <div>
          <p>{words.happening(entry.happening)}</p>
          if entry.happening is :met(meeting) and meeting.encounter.manner != :gave_way {
            <small>{words.audience(meeting.encounter)}</small>
          }
        </div>
        <small class="when">{words.time_of_day(entry.minute)}</small>
      </li>
    }
  </ol>
}
