Gel gör beni aşk neyledi
Gel gör beni aşk neyledi
Gel gör beni aşk neyledi
Gel beni gör, aşk güllerden neyledi
bulutlarda denizler, yol kuşlardan
αβγ ω эюя TRT'de 🌹 gel