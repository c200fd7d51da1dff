🌹🌷🌻🌼🌹🌷🌻🌼🌹🌷🌻🌼🌹🌷🌻🌼🌹🌷🌻🌼