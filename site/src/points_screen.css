.point-text { max-width: 30rem; padding-block: .35rem; white-space: pre-line }
.wraps { min-width: 7rem; white-space: normal }
small { display: block }
.record { min-width: 13rem; padding-block: .35rem }
