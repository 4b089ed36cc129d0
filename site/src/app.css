.console { max-width: 1720px; margin: 0 auto; padding: 0 16px 16px; }

main { display: grid; gap: 10px; }
