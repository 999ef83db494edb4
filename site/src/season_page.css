.cards { grid-template-columns: repeat(auto-fill, minmax(min(100%, 26rem), 1fr)) }
#bench li { align-items: baseline; justify-content: space-between }
#bench strong { font-family: var(--font-heading); font-size: 1.5rem }
