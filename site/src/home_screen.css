.board { display: grid; grid-template-columns: minmax(0, 1fr); gap: 1.25rem; align-items: start }
.to-do, .figures { --gap: 1.25rem }
.news { --gap: 0.5rem }
.recap { display: grid; gap: 0.25rem }

/* The news goes beside today's card, so that no amount of it can push the report buttons down. */
@media (min-width: 54rem) {
  .board { grid-template: "so-far so-far" "to-do figures" / minmax(0, 1fr) minmax(0, 1fr) }
  .board.has-news { grid-template-areas: "so-far so-far" "to-do news" "to-do figures"; grid-template-rows: auto auto 1fr }
  .so-far { grid-area: so-far }
  .to-do { grid-area: to-do }
  .news { grid-area: news }
  .figures { grid-area: figures }
}
