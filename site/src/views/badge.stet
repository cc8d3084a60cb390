import ../review/verdict { Verdict }

pub view Badge(verdict: Verdict) {
  <span class="verdict tone-{verdict.tone.name}">{verdict.label}</span>
}
