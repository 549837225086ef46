{
  "kiosks": [
    { "name": "lobby", "seconds": 120, "has": ["touch"] },
    { "name": "quay", "seconds": 120, "has": ["sound", "touch"] },
    { "name": "boathouse", "seconds": 150, "has": ["sound"] },
    { "name": "market", "seconds": 120, "has": ["sound", "touch"] },
    { "name": "lighthouse", "seconds": 120, "has": ["sound"] },
    { "name": "exit", "seconds": 100 }
  ],
  "routes": [
    { "name": "sea", "stops": ["lobby", "quay", "boathouse", "lighthouse", "exit"] },
    { "name": "town", "stops": ["lobby", "quay", "market", "lighthouse", "exit"] }
  ],
  "chapters": [
    { "name": "welcome", "seconds": 40, "recap": 10, "importance": 9, "at": ["lobby"] },
    { "name": "old-maps", "seconds": 50, "importance": 2, "optional": true, "needs": ["touch"], "at": ["lobby"] },
    { "name": "founding", "seconds": 60, "recap": 10, "importance": 8, "after": ["welcome"], "at": ["quay"] },
    { "name": "herring", "seconds": 50, "recap": 10, "importance": 7, "after": ["founding"], "needs": ["sound"], "at": ["quay"] },
    { "name": "fleet", "seconds": 60, "recap": 10, "importance": 6, "after": ["herring"], "at": ["boathouse"] },
    { "name": "shanties", "seconds": 45, "importance": 3, "optional": true, "after": ["fleet"], "needs": ["sound"], "at": ["boathouse"] },
    { "name": "auction", "seconds": 60, "importance": 6, "after": ["herring"], "needs": ["touch"], "at": ["market"] },
    { "name": "recipes", "seconds": 40, "importance": 1, "optional": true, "at": ["market"] },
    { "name": "storm", "seconds": 70, "recap": 10, "importance": 9, "after": ["herring"], "needs": ["sound"], "at": ["lighthouse"] },
    { "name": "rebuilding", "seconds": 50, "importance": 8, "after": ["storm"], "at": ["exit"] },
    { "name": "credits", "seconds": 20, "importance": 1, "optional": true, "at": ["exit"] }
  ]
}
