#!/usr/bin/env node
import { testHighContrast } from "./support/high_contrast.mjs"

await testHighContrast("light")
