.own-decision { outline: none }
.own-decision :global(.card) { padding: 0; border: none; background: none; box-shadow: none }
