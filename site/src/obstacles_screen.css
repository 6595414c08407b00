.badge { margin-inline: 0.2rem 0 }
